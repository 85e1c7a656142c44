// How to play, which a visitor can read too.
import icons { Icon }
import router
import ../../share/house_rules { highest_lucky, lowest_lucky, max_players, max_turns, min_players }
import ./layout { Layout, TopBar }
import ./practice { PracticeHotel }

// `hotel` is the code of the one that the reader came from.
view RulesScreen(hotel: Text? = none) at "/rules" in Layout {
  <title>"How to play"</title>
  <TopBar>
    <button
      class="ghost small"
      on.click={
        if hotel is some(code) { router.return_to("/hotels/{code}") } else { router.return_to("/") }
      }
    >
      <Icon name={icons.arrow_left}/>
      "Back"
    </button>
  </TopBar>
  <main class="flow">
    <hgroup>
      <h1>"How to play"</h1>
      <p>
        "The host deals each of {min_players} to {max_players} players three secret lucky numbers, from {lowest_lucky} to {highest_lucky}. Get guests of yours to two of them, and you win."
      </p>
    </hgroup>
    <div class="columns">
      <Step title="1. Move everyone">
        "Play one of your three cards. It moves every guest by the same rule, your rivals' too. No two ever land in the same room."
      </Step>
      <Step title="2. Check in">
        "Put a new guest of yours in any empty room below ten. Your card goes under your deck, and you draw the next."
      </Step>
      <Step title="3. Check out">
        "A guest who lands on one of their owner's lucky numbers checks out, whoever played the card. Only then is that number shown."
      </Step>
    </div>
    <section>
      <h2>"Try the cards"</h2>
      <PracticeHotel/>
    </section>
    <section><SmallPrint/></section>
  </main>
}

view Step(title: Str, children: view()) {
  <div class="card stack">
    <h2 class="eyebrow">{title}</h2>
    <p>children()</p>
  </div>
}

view SmallPrint() {
  <h2>"The small print"</h2>
  <ul>
    <li>"Everyone has their own shuffled deck of these nine cards, so it pays to count."</li>
    <li>"Each lucky number works once. Two players may be dealt the same one."</li>
    <li>"If one card gives several players their second checkout, they share the win."</li>
    <li>"If your card leaves no empty room below ten, nobody checks in on that turn."</li>
    <li>"Once your time has run out, you can still play until a rival skips you."</li>
    <li>"If nobody has won after {max_turns.with_commas()} turns, the hotel closes."</li>
  </ul>
}

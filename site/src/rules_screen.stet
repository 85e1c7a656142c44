// How to play, which a visitor can read too.
import icons { Icon }
import router
import ../../share/codes
import ../../share/house_rules { highest_lucky, lowest_lucky, max_players, max_turns, min_players }
import ./layout { Layout, TopBar }
import ./notebook_view { Stamp }
import ./practice { PracticeHotel }

// `hotel` is the code of the one that the reader came from, unless they wrote the address by hand.
view RulesScreen(hotel: Text? = none) at "/rules" in Layout {
  <title>"How to play"</title>
  <TopBar>
    <button
      class="ghost small"
      on.click={
        if hotel is some(code) and codes.is_code(code) {
          router.return_to("/hotels/{code}")
        } else {
          router.return_to("/")
        }
      }
    >
      <Icon name={icons.arrow_left}/>
      "Back"
    </button>
  </TopBar>
  <main class="flow">
    <hgroup>
      <h1>"How to play"</h1>
      <p>
        "The host deals each of {min_players} to {max_players} players three secret lucky numbers, from {lowest_lucky} to {highest_lucky}. Get guests of yours to two of them, and you win."
      </p>
    </hgroup>
    <div class="columns">
      <Step title="1. Move everyone">
        "Play one of your three cards. It moves every guest by the same rule, your rivals' too. No two ever land in the same room."
      </Step>
      <Step title="2. Check in">
        "Put a new guest of yours in any empty room below ten. Your card goes under your deck, and you draw the next."
      </Step>
      <Step title="3. Check out">
        "A guest who lands on one of their owner's lucky numbers checks out, whoever played the card. Only then is that number shown."
      </Step>
    </div>
    <section>
      <h2>"Try the cards"</h2>
      <PracticeHotel/>
    </section>
    <section><Notebooks/></section>
    <section><Chances/></section>
    <section><SmallPrint/></section>
  </main>
}

view Step(title: Str, children: view()) {
  <div class="card stack">
    <h2 class="eyebrow">{title}</h2>
    <p>children()</p>
  </div>
}

view Notebooks() {
  <h2>"The notebook"</h2>
  <p>
    "Choose a player in the scores to mark their notebook on the hotel, and again to clear it. Everyone sees the same notebooks, which hold only what the whole table has seen. Each room from {lowest_lucky} to {highest_lucky} is one of these:"
  </p>
  <ul class="seat-1">
    <li><Stamp mark={:used}/> <strong>" Used. "</strong> "They checked out of it."</li>
    <li>
      <Stamp mark={:ruled_out}/>
      <strong>" Ruled out. "</strong>
      "A card left a guest of theirs there, who didn't check out. Nothing more is ruled out once they resign."
    </li>
    <li>
      <Stamp mark={:possible}/>
      <strong>" Possible. "</strong>
      "Any other room. Their unused numbers are always among these."
    </li>
  </ul>
}

view Chances() {
  <h2>"The risk on a card"</h2>
  <p>
    "Each of your cards shows what playing it now would risk. Its preview puts a warning sign on each rival's guest who would land on a room that's possible for that rival."
  </p>
  <ul>
    <li><strong>"Rival checks out"</strong> " is the chance that at least one rival does."</li>
    <li>
      <strong>"Rival wins"</strong>
      " is the chance that at least one rival wins, even if you'd share that win."
    </li>
    <li><strong>"Safe"</strong> " means that no rival can check out."</li>
  </ul>
  <p>
    "The chances count only rivals who haven't resigned, and take each of their possible rooms to be as likely as any other. If Bo has three unused numbers and 28 rooms possible, a card that takes his guest to one of those rooms risks 3 in 28, or 11%. Chances are rounded, but 100% is a certainty. You may always play a risky card. Robots weigh the same chances."
  </p>
}

view SmallPrint() {
  <h2>"The small print"</h2>
  <ul>
    <li>"Everyone has their own shuffled deck of these nine cards, so it pays to count."</li>
    <li>"Each lucky number works once. Two players may be dealt the same one."</li>
    <li>
      "A card that leaves a guest of yours one room above or below one of your unused lucky numbers is a near miss, which only you are told of."
    </li>
    <li>"If one card gives several players their second checkout, they share the win."</li>
    <li>"If your card leaves no empty room below ten, nobody checks in on that turn."</li>
    <li>"Once your time has run out, you can still play until a rival skips you."</li>
    <li>"If nobody has won after {max_turns.with_commas()} turns, the hotel closes."</li>
  </ul>
}

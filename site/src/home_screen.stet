// The first screen has the player's hotels, and the ways into another.
import calls
import router
import ../../share/codes
import ../../share/house_rules { Pace }
import ../../src/hotels { Listing }
import ./layout { Field, MemberLayout }
import ./tokens { Token }
import ./wording

view HomeScreen() at "/" in MemberLayout {
  live listings = await Server.hotels.mine()

  <main class="flow">
    <header>
      <h1>"Your hotels"</h1>
      <a class="button ghost" href="/rules">"How to play"</a>
    </header>
    <div class="home">
      <div class="stack">
        if @listings.current.is_empty() {
          <p class="empty">
            "You have no game under way. Open a hotel, and play friends or robots."
          </p>
        }
        for listing in @listings.current { <ListingCard listing={listing}/> }
        if not @listings.past.is_empty() { <h2 class="eyebrow past">"Recent stays"</h2> }
        for listing in @listings.past { <ListingCard listing={listing}/> }
      </div>
      <div class="stack"><OpenForm/><CodeForm/></div>
    </div>
  </main>
}

view ListingCard(listing: Listing) {
  <a class="card listing" href="/hotels/{listing.code}">
    <span class="tokens">
      for seat in 0..listing.players.size { <Token seat={seat}/> }
    </span>
    <div>
      <h3>{listing.name}</h3>
      <p class="muted">{listing.players.map(name => "{name}").join(", ")}</p>
    </div>
    <span
      class="badge"
      class.primary={listing.standing is :my_turn}
      class.success={listing.standing is :over(true, _)}
    >
      {wording.badge(listing.standing)}
    </span>
  </a>
}

view OpenForm() {
  <form
    class="card"
    on.submit={
      code = await Server.hotels.open(form)
      router.push("/hotels/{code}")
    }
  >
    <h2>"Open a hotel"</h2>
    <Field label="Hotel name" name="name" value="The Grand Hilbert" required autocomplete="off"/>
    <label>
      "Pace"
      <select name="pace">
        for pace in Pace.all { <option value={pace.name}>{pace.label}</option> }
      </select>
    </label>
    <button class="primary">"Open the doors"</button>
  </form>
}

view CodeForm() {
  fn find(code: Text) {
    tidied = codes.from_typed(code)
      else fail calls.invalid("A code has {codes.length} letters and digits.", field: "code")
    router.push("/hotels/{tidied}")
  }

  <form class="card" on.submit={find(form)}>
    <h2>"Join a friend"</h2>
    <Field label="Hotel code" name="code" required autocomplete="off" spellcheck="false"/>
    <button>"Find the hotel"</button>
  </form>
}

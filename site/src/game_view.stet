// A game, as one of its players sees it.
import ../../share/guests
import ../../src/hotel_view { GameView, HotelView }
import ./building { Building }
import ./sidebar { Logbook, Scores }
import ./wording

pub view GameTable(hotel: HotelView, game: GameView) {
  live headline = wording.headline(hotel, game)
  live lucky = guests.unused(game.my_lucky, game.my_seat, game.checked_out)

  <title>"{@headline} · {hotel.name}"</title>
  <main class="game">
    <div class="stack">
      <header>
        <div>
          <p class="eyebrow">{hotel.name}</p>
          <h1 aria-live="polite">{@headline}</h1>
        </div>
      </header>
      <Building guests={game.guests} checked_out={game.checked_out} lucky={@lucky}/>
    </div>
    <aside class="stack">
      <Scores hotel={hotel} game={game}/>
      <Logbook hotel={hotel} entries={game.logbook}/>
    </aside>
  </main>
}

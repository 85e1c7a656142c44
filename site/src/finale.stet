// What takes the place of the cards when a game is over.
import router
import ../../src/hotel_view { GameView, HotelView }
import ../../src/rematch
import ./tokens { Token }
import ./wording

pub view Finale(hotel: HotelView, game: GameView) {
  <div class="marquee finale">
    for seat in game.winners { <Token seat={seat} class="winner"/> }
    <div>
      for i, line in wording.results(hotel, game) key i { <h2>{line}</h2> }
      <p class="muted">"The lucky numbers that weren't used stay secret."</p>
    </div>
    <button
      class="primary named"
      on.click={
        code = await Server.rematch.play_again(hotel.code)
        router.push("/hotels/{code}")
      }
    >
      if game.rematch_host is some(name) { "Join {name}'s rematch" } else { "Play again" }
    </button>
  </div>
}

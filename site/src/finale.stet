// What takes the place of the cards when a game is over.
import router
import ../../share/house_rules { max_turns }
import ../../src/hotel_view { GameView, HotelView }
import ../../src/rematch
import ./tokens { Token }
import ./wording

pub view Finale(hotel: HotelView, game: GameView) {
  <div class="marquee finale">
    for seat in game.winners { <Token seat={seat} class="winner"/> }
    <div>
      for seat in game.winners {
        rooms = game.checked_out.filter(guest => guest.seat == seat).map(guest => "{guest.room}")
        <h2>"{wording.subject(hotel, seat)} checked out of {wording.listed(rooms)}"</h2>
      }
      if game.winners.is_empty() {
        <h2>
          if game.turn > max_turns {
            "The hotel has closed after {max_turns.with_commas()} turns"
          } else {
            "Too few people are left to play"
          }
        </h2>
      }
      <p class="muted">"The lucky numbers that weren't used stay secret."</p>
    </div>
    <button
      class="primary named"
      on.click={
        code = await Server.rematch.play_again(hotel.code)
        router.push("/hotels/{code}")
      }
    >
      if game.rematch_host is some(name) { "Join {name}'s rematch" } else { "Play again" }
    </button>
  </div>
}

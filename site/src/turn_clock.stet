// How long the current player has left, and then the button that skips them.
import icons { Icon }
import ../../src/absence
import ../../src/hotel_view { GameView, HotelView }
import ./wording

pub view TurnClock(hotel: HotelView, game: GameView) {
  var now = Clock.now()

  task tick {
    restart on game.turn_ends

    loop {
      @now = Clock.now()
      await sleep(1s)
    }
  }

  if @now < game.turn_ends {
    <span class="badge number" role="timer">
      <Icon name={icons.hourglass}/>
      {time_left(game.turn_ends - @now)}
    </span>
  } else if game.current == game.my_seat {
    <span class="badge warning" role="timer">"Time's up. Play before you're skipped."</span>
  } else {
    <button on.click={await Server.absence.skip(hotel.code, game.turn)}>
      "Skip {wording.name_of(hotel, game.current)}'s turn"
    </button>
  }
}

fn time_left(time: Duration) -> Text {
  seconds = time.ms().ceil_div(1000)
  if seconds >= 3600 { return "{seconds / 3600} h {seconds / 60 % 60} min" }
  "{seconds / 60}:{(seconds % 60).zero_pad(2)}"
}

expect time_left(1ms) == "0:01" and time_left(65s) == "1:05" and time_left(150m) == "2 h 30 min"

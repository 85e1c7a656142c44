// How long the current player has left, and then the button that skips them.
import icons { Icon }
import ../../src/absence
import ../../src/hotel_view { GameView, HotelView }
import ./wording

// How far this device's clock is behind the server's.
var lag = 0s

pub view TurnClock(hotel: HotelView, game: GameView) {
  var device_time = Clock.now()
  live now = @device_time + @lag

  // This goes on asking, since a call can fail and a device's clock can be reset.
  task compare_clocks {
    loop {
      await measure_lag() catch _ {}
      await sleep(30s)
    }
  }

  task tick {
    restart on game.turn_ends

    loop {
      @device_time = Clock.now()
      await sleep(1s)
    }
  }

  if @now < game.turn_ends {
    <span class="badge number" role="timer">
      <Icon name={icons.hourglass}/>
      {time_left(game.turn_ends - @now)}
    </span>
  } else if game.current == game.my_seat {
    <span class="badge warning" role="timer">"Time's up. Play before you're skipped."</span>
  } else {
    <button class="named" on.click={await Server.absence.skip(hotel.code, game.turn)}>
      "Skip {wording.name_of(hotel, game.current)}'s turn"
    </button>
  }
}

// The server read its clock at some time during the call. This corrects `lag` no further than that
// shows it to be wrong, so a slow reply can't upset it.
fn measure_lag() {
  asked = Clock.now()
  server_time = await Server.absence.server_time()
  @lag = max(server_time - Clock.now(), min(@lag, server_time - asked))
}

fn time_left(time: Duration) -> Text {
  seconds = time.ms().ceil_div(1000)
  if seconds >= 3600 { return "{seconds / 3600} h {seconds / 60 % 60} min" }
  "{seconds / 60}:{(seconds % 60).zero_pad(2)}"
}

expect time_left(1ms) == "0:01" and time_left(65s) == "1:05" and time_left(150m) == "2 h 30 min"

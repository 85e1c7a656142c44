// When a game counts as finished, for "Recent stays" and for the day's limit.
import test_tabs { css }
import server/scenarios { TestClient, kill, start, wait }
import ./absence
import ./hotels
import ./helpers/accounts { joined }
import ./helpers/lobbies { gather }
import ./helpers/old_store { old_slow_game, play_on_old_data }
import ./helpers/party { Party, start_game }
import ./helpers/stacked_deal { hand_with, play_with_hands }

with scenarios

// The seats in "Slow game".
const bo = 0
const ann = 1
const cy = 2

// Runs a scene in which "Slow game" has just been dealt, and it's Bo's turn.
fn play_slow_game(scene: fn(Party)) {
  play_with_hands([hand_with([21, 22, 23], [])], () => {
    scene(start_game(["bo", "ann", "cy"].map(name => joined(name)), "Slow game"))
  })
}

// Finishes this many games with a new friend, and returns their names, latest first.
fn finish_others(player: TestClient, count: Int, apart: Duration) -> List<Text> {
  friend = joined("friend")
  names = List.filled_by(count, i => "Game {i + 1}")
  for name in names {
    start_game([player, friend], name).resign(1)
    wait(apart)
  }

  names.reversed()
}

fn recent_stays(player: TestClient) -> List<Text> {
  player.send(Server.hotels.mine()).past.map(listing => Text(listing.name))
}

const come_back = "You've been in 300 hotels in a day. Come back tomorrow."

test "a game that one resigns from out of turn is first in Recent stays" with test_tabs {
  play_slow_game(slow => {
    turn_ends = slow.game(bo).turn_ends
    expected = [Text("Slow game")] + finish_others(slow.players[ann], 20, apart: 5m)[..19]
    slow.resign(ann)
    expect recent_stays(slow.players[ann]) == expected

    kill()
    start([])
    expect slow.players[ann].open_tab("/").texts(css(".listing h3")) == expected
    expect slow.game(bo).turn_ends == turn_ends
  })
}

test "neither a turn nor the end of a game moves it for someone who had resigned" {
  play_slow_game(slow => {
    slow.resign(ann)
    wait(48h)
    others = finish_others(slow.players[ann], 20, apart: 1s)
    start_game([slow.players[bo], slow.players[cy]], "Quick game").resign(0)
    slow.play_plainly(bo)
    expect recent_stays(slow.players[ann]) == others

    wait(1s)
    slow.resign(cy)
    expect recent_stays(slow.players[ann]) == others
    expect recent_stays(slow.players[bo]) == ["Slow game", "Quick game"]
  })
}

test "a skip in a game that one resigned from days ago doesn't count toward today's hotels" {
  set_time_limit(3m)
  play_slow_game(slow => {
    slow.resign(ann)
    wait(48h)
    _ = finish_others(slow.players[ann], 299, apart: 1s)
    slow.send(cy, Server.absence.skip(slow.code, 1))
    _ = gather([slow.players[ann]])
    expect gather([slow.players[ann]]) fails e and e.message == come_back
  })
}

test "a resignation counts toward today's hotels, however old the turn is" {
  set_time_limit(3m)
  play_slow_game(slow => {
    wait(48h)
    _ = finish_others(slow.players[ann], 299, apart: 1s)
    slow.resign(ann)
    expect gather([slow.players[ann]]) fails e and e.message == come_back
    wait(24h)
    _ = gather([slow.players[ann]])
  })
}

test "a resignation that an earlier build saved stays where that build listed it" {
  play_on_old_data(() => {
    slow = old_slow_game()
    listed: List<Text> = ["After", "Slow game", "Before"]
    expect recent_stays(slow.players[ann]) == listed

    slow.play_plainly(bo)
    kill()
    start([])
    expect recent_stays(slow.players[ann]) == listed
    slow.resign(cy)
    expect recent_stays(slow.players[ann]) == listed
    expect recent_stays(slow.players[cy]) == ["Slow game", "After", "Before"]
  })
}

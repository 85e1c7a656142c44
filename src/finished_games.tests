// When a game counts as finished, for "Recent stays" and for the day's limit.
import test_tabs { css }
import server/scenarios { TestClient, kill, start, wait }
import ./absence
import ./dealing { game_seen_by, start_game }
import ./hotels
import ./turns { plain_move }
import ./helpers/accounts { joined, signed_in }
import ./helpers/lobbies { gather }
import ./helpers/old_store { play_on_old_data, slow_game }
import ./helpers/stacked_deal { hand_with, play_with_hands }

with scenarios

data SlowGame { code: Text, bo: TestClient, ann: TestClient, cy: TestClient }

// Runs a scene in which "Slow game" has just been dealt, and it's Bo's turn.
fn play_slow_game(scene: fn(SlowGame)) {
  play_with_hands([hand_with([21, 22, 23], [])], () => {
    (bo, ann, cy) = (joined("bo"), joined("ann"), joined("cy"))
    scene(SlowGame { code: start_game([bo, ann, cy], "Slow game"), bo, ann, cy })
  })
}

// Finishes this many games with a new friend, and returns their names, latest first.
fn finish_others(player: TestClient, count: Int, apart: Duration) -> List<Text> {
  friend = joined("friend")
  names = List.filled_by(count, i => "Game {i + 1}")
  for name in names {
    friend.send(Server.absence.resign(start_game([player, friend], name)))
    wait(apart)
  }

  names.reversed()
}

fn recent_stays(player: TestClient) -> List<Text> {
  player.send(Server.hotels.mine()).past.map(listing => Text(listing.name))
}

const come_back = "You've been in 300 hotels in a day. Come back tomorrow."

test "a game that one resigns from out of turn is first in Recent stays" with test_tabs {
  play_slow_game(slow => {
    turn_ends = game_seen_by(slow.bo, slow.code).turn_ends
    expected = [Text("Slow game")] + finish_others(slow.ann, 20, apart: 5m)[..19]
    slow.ann.send(Server.absence.resign(slow.code))
    expect recent_stays(slow.ann) == expected

    kill()
    start([])
    expect slow.ann.open_tab("/").texts(css(".listing h3")) == expected
    expect game_seen_by(slow.bo, slow.code).turn_ends == turn_ends
  })
}

test "neither a turn nor the end of a game moves it for someone who had resigned" {
  play_slow_game(slow => {
    slow.ann.send(Server.absence.resign(slow.code))
    wait(48h)
    others = finish_others(slow.ann, 20, apart: 1s)
    slow.bo.send(Server.absence.resign(start_game([slow.bo, slow.cy], "Quick game")))
    slow.bo.send(plain_move(slow.bo, slow.code))
    expect recent_stays(slow.ann) == others

    wait(1s)
    slow.cy.send(Server.absence.resign(slow.code))
    expect recent_stays(slow.ann) == others
    expect recent_stays(slow.bo) == ["Slow game", "Quick game"]
  })
}

test "a skip in a game that one resigned from days ago doesn't count toward today's hotels" {
  set_time_limit(3m)
  play_slow_game(slow => {
    slow.ann.send(Server.absence.resign(slow.code))
    wait(48h)
    _ = finish_others(slow.ann, 299, apart: 1s)
    slow.cy.send(Server.absence.skip(slow.code, 1))
    _ = gather([slow.ann])
    expect gather([slow.ann]) fails e and e.message == come_back
  })
}

test "a resignation counts toward today's hotels, however old the turn is" {
  set_time_limit(3m)
  play_slow_game(slow => {
    wait(48h)
    _ = finish_others(slow.ann, 299, apart: 1s)
    slow.ann.send(Server.absence.resign(slow.code))
    expect gather([slow.ann]) fails e and e.message == come_back
    wait(24h)
    _ = gather([slow.ann])
  })
}

test "a resignation that an earlier build saved stays where that build listed it" {
  play_on_old_data(() => {
    (bo, ann, cy) = (signed_in("bo"), signed_in("ann"), signed_in("cy"))
    listed: List<Text> = ["After", "Slow game", "Before"]
    expect recent_stays(ann) == listed

    code = slow_game(bo)
    bo.send(plain_move(bo, code))
    kill()
    start([])
    expect recent_stays(ann) == listed
    cy.send(Server.absence.resign(code))
    expect recent_stays(ann) == listed and recent_stays(cy) == ["Slow game", "After", "Before"]
  })
}

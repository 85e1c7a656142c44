import tasks
import test_tabs { css }
import server/scenarios { becomes_true, wait }
import ./main { play }
import ./helpers/accounts { joined }
import ./helpers/lobbies { seen_by }
import ./helpers/party { start_duel, start_with_robots }

with scenarios

test "only a player can ask for a rematch, and only once the game is over" {
  play(() => {
    party = start_duel()
    (first, _) = party.next_to_play()
    again = Server.rematch.play_again(party.code)
    expect party.send(first, again) fails e and e.message == "This game isn't over yet."
    party.resign(first)
    expect joined("mal").send(again) fails e and e.kind is :forbidden
  })
}

test "two players who ask at once end up in one hotel" {
  play(() => {
    party = start_duel()
    (first, second) = party.next_to_play()
    party.resign(first)
    again = Server.rematch.play_again(party.code)
    codes = tasks.map_index(2, i => party.send([first, second][i], again))
    expect codes[0] == codes[1] and codes[0] != party.code
    expect seen_by(party.players[first], codes[0]).players.size == 2
  })
}

test "robots come along, and a rematch that was closed is replaced" {
  play(() => {
    ann = joined("ann")
    party = start_with_robots(ann, 2)
    party.resign(0)
    again = Server.rematch.play_again(party.code)
    ann.send(Server.lobby.close(ann.send(again)))
    next = seen_by(ann, ann.send(again))
    expect next.players.map(player => player.name) == ["ann", "Cantor", "Noether"]
  })
}

test "a player is told that a friend is waiting for a rematch, and joins them" with test_tabs {
  play(() => {
    party = start_duel()
    (first, second) = party.next_to_play()
    name = ["ann", "bo"][first]
    _ = party.play_out()
    (eager, other) = (party.tab(first), party.tab(second))
    eager.click("Play again")
    expect becomes_true(2s, () => other.is_visible("Join {name}'s rematch"))
    wait(1s)
    other.click("Join {name}'s rematch")
    expect other.address() == eager.address() and other.count(css("li strong")) == 2
  })
}

import tasks
import test_tabs { css }
import server/scenarios { becomes_true, wait }
import ./absence
import ./main { play }
import ./robots { start_with_robots }
import ./turns { Duel, play_out, start_duel }
import ./helpers/accounts { joined }
import ./helpers/lobbies { seen_by }

with scenarios

test "only a player can ask for a rematch, and only once the game is over" {
  play(() => {
    Duel { code, first, .. } = start_duel()
    again = Server.rematch.play_again(code)
    expect first.send(again) fails e and e.message == "This game isn't over yet."
    first.send(Server.absence.resign(code))
    expect joined("mal").send(again) fails e and e.kind is :forbidden
  })
}

test "two players who ask at once end up in one hotel" {
  play(() => {
    Duel { code, first, second } = start_duel()
    first.send(Server.absence.resign(code))
    players = [first, second]
    codes = tasks.map_index(2, i => players[i].send(Server.rematch.play_again(code)))
    expect codes[0] == codes[1] and codes[0] != code and seen_by(first, codes[0]).players.size == 2
  })
}

test "robots come along, and a rematch that was closed is replaced" {
  play(() => {
    ann = joined("ann")
    code = start_with_robots(ann, 2)
    ann.send(Server.absence.resign(code))
    ann.send(Server.lobby.close(ann.send(Server.rematch.play_again(code))))
    next = seen_by(ann, ann.send(Server.rematch.play_again(code)))
    expect next.players.map(player => player.name) == ["ann", "Cantor", "Noether"]
  })
}

test "a player is told that a friend is waiting for a rematch, and joins them" with test_tabs {
  play(() => {
    Duel { code, first, second } = start_duel()
    name = ["ann", "bo"][play_out([first, second], code).my_seat]
    (eager, other) = (first.open_tab("/hotels/{code}"), second.open_tab("/hotels/{code}"))
    eager.click("Play again")
    expect becomes_true(2s, () => other.is_visible("Join {name}'s rematch"))
    wait(1s)
    other.click("Join {name}'s rematch")
    expect other.address() == eager.address() and other.count(css("li strong")) == 2
  })
}

import tasks
import test_tabs { css }
import server/scenarios { becomes_true, wait }
import ./dealing
import ./main { play }
import ./helpers/accounts { joined }
import ./helpers/lobbies { seen_by }
import ./helpers/party { Party, start_duel, start_with_robots }

with scenarios

test "only a player can ask for a rematch, and only once the game is over" {
  play(() => {
    party = start_duel()
    (first, _) = party.next_to_play()
    again = Server.rematch.play_again(party.code)
    expect party.send(first, again) fails e and e.message == "This game isn't over yet."
    party.resign(first)
    expect joined("mal").send(again) fails e and e.kind is :forbidden
  })
}

test "two players who ask at once end up in one hotel" {
  play(() => {
    party = start_duel()
    (first, second) = party.next_to_play()
    party.resign(first)
    again = Server.rematch.play_again(party.code)
    codes = tasks.map_index(2, i => party.send([first, second][i], again))
    expect codes[0] == codes[1] and codes[0] != party.code
    expect seen_by(party.players[first], codes[0]).players.size == 2
  })
}

test "robots come along, and a rematch that was closed is replaced" {
  play(() => {
    ann = joined("ann")
    party = start_with_robots(ann, 2)
    party.resign(0)
    again = Server.rematch.play_again(party.code)
    ann.send(Server.lobby.close(ann.send(again)))
    next = seen_by(ann, ann.send(again))
    expect next.players.map(player => player.name) == ["ann", "Cantor", "Noether"]
  })
}

test "a player is told that a friend is waiting for a rematch, and joins them" with test_tabs {
  play(() => {
    party = start_duel()
    (first, second) = party.next_to_play()
    name = ["ann", "bo"][first]
    _ = party.play_out()
    (eager, other) = (party.tab(first), party.tab(second))
    eager.click("Play again")
    expect becomes_true(2s, () => other.is_visible("Join {name}'s rematch"))
    wait(1s)
    other.click("Join {name}'s rematch")
    expect other.address() == eager.address() and other.count(css("li strong")) == 2
  })
}

test "a game at leisure counts down in hours, and its rematch has its name and pace"
    with test_tabs {
  play(() => {
    (ann, bo) = (joined("ann", "Ann"), joined("bo", "Bo"))
    code = ann.send(Server.hotels.open("The Savoy", :leisurely))
    bo.send(Server.lobby.join(code))
    ann.send(Server.dealing.deal(code))
    party = Party { code, players: [ann, bo] }
    wait(90m + 30s)
    expect party.tab(0).texts(css("[role=timer]")) == ["22 h 29 min"]

    party.resign(1)
    tab = party.tab(1)
    tab.click("Play again")
    expect tab.texts(css("h1")) == ["The Savoy"] and tab.is_visible("Close the hotel")
    expect tab.has_text(css(".marquee"), "At leisure: a day a turn")
  })
}

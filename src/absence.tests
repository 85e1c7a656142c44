import tasks
import test_tabs { css }
import server/scenarios { becomes_true, wait }
import ./dealing { game_seen_by, start_game }
import ./hotels
import ./lobby
import ./main { play }
import ./robots { start_with_robots }
import ./turns { Duel, plain_move, start_duel }
import ./helpers/accounts { joined }

with scenarios

test "only a rival can skip a turn, and only once its time has run out" {
  play(() => {
    Duel { code, first, second } = start_duel()
    skipping = Server.absence.skip(code, 1)
    wait(115s)
    expect second.send(skipping) fails e and e.message == "They still have time to play."
    wait(5s)
    expect first.send(skipping) fails e and e.message == "You can't skip your own turn."
    expect joined("mal").send(skipping) fails e and e.kind is :forbidden
    second.send(skipping)
    expect second.send(skipping) fails e and e.message.contains("moved on")
    expect first.send(Server.absence.skip(code, 2)) fails e
      and e.message.contains("still have time")
  })
}

test "a late player can still play, and the next gets their full time" {
  play(() => {
    Duel { code, first, second } = start_duel()
    wait(1h)
    first.send(plain_move(first, code))
    expect first.send(Server.absence.skip(code, 2)) fails e
      and e.message.contains("still have time")
  })
}

test "at leisure, a turn lasts a day" {
  play(() => {
    (ann, bo) = (joined("ann"), joined("bo"))
    code = ann.send(Server.hotels.open("The Ritz", :leisurely))
    bo.send(Server.lobby.join(code))
    ann.send(Server.dealing.deal(code))
    waiting = if game_seen_by(ann, code).current == 0 { bo } else { ann }
    wait(23h)
    expect waiting.send(Server.absence.skip(code, 1)) fails e
      and e.message.contains("still have time")
    wait(1h)
    waiting.send(Server.absence.skip(code, 1))
  })
}

test "a resignation restarts the clock only if it passes the turn on" {
  play(() => {
    players = ["ann", "bo", "cy", "di"].map(name => joined(name))
    code = start_game(players)
    dealt = game_seen_by(players[0], code)
    wait(1m)
    players[(dealt.current + 1) % 4].send(Server.absence.resign(code))
    expect game_seen_by(players[0], code).turn_ends == dealt.turn_ends
    players[dealt.current].send(Server.absence.resign(code))
    game = game_seen_by(players[0], code)
    expect game.turn_ends >= dealt.turn_ends + 1m and game.current == (dealt.current + 2) % 4
  })
}

test "if a late move and a skip arrive together, only one of them counts" {
  play(() => {
    Duel { code, first, second } = start_duel()
    wait(3m)
    racing = [(first, plain_move(first, code)), (second, Server.absence.skip(code, 1))]
    simulate(only: [], () => {
      replies = tasks.map_index(2, i => racing[i].0.post_call(racing[i].1))
      expect replies.count(reply => reply.status() == 200) == 1
    })

    expect game_seen_by(first, code).turn == 2
  })
}

test "a game goes on without someone who resigns, but the last one left doesn't win" {
  play(() => {
    players = ["ann", "bo", "cy"].map(name => joined(name))
    code = start_game(players)
    first = game_seen_by(players[0], code).current
    (leaver, second, third) = (players[first], players[(first + 1) % 3], players[(first + 2) % 3])
    expect joined("mal").send(Server.absence.resign(code)) fails e and e.kind is :forbidden
    leaver.send(Server.absence.resign(code))
    for player in [second, third, second] { player.send(plain_move(player, code)) }

    wait(3m)
    for call in [
      plain_move(leaver, code),
      Server.absence.skip(code, 5),
      Server.absence.resign(code),
    ] {
      expect leaver.send(call) fails e and e.message == "You've resigned from this game."
    }

    second.send(Server.absence.resign(code))
    expect game_seen_by(third, code).is_over and game_seen_by(third, code).winners.is_empty()
  })
}

test "robots don't play on by themselves" {
  play(() => {
    ann = joined("ann")
    code = start_with_robots(ann, 3)
    ann.send(Server.absence.resign(code))
    wait(1m)
    expect game_seen_by(ann, code).is_over and game_seen_by(ann, code).guests.is_empty()
  })
}

test "a player watches the clock run out, skips their rival, and then resigns" with test_tabs {
  play(() => {
    Duel { code, first, second } = start_duel()
    rival = ["ann", "bo"][game_seen_by(first, code).my_seat]
    (late, waiting) = (first.open_tab("/hotels/{code}"), second.open_tab("/hotels/{code}"))
    wait(90s)
    expect waiting.texts(css("[role=timer]")) == ["0:30"]
    wait(32s)
    waiting.click("Skip {rival}'s turn")
    expect becomes_true(2s, () => late.is_visible("You ran out of time."))

    waiting.click("Resign")
    waiting.click("Resign from the game")
    expect becomes_true(2s, () => late.is_visible("Nobody wins"))
    expect not late.is_visible("Ring the bell")
  })
}

import tasks
import test_tabs { css }
import server/scenarios { becomes_true, wait }
import ./dealing
import ./hotels
import ./lobby
import ./main { play }
import ./helpers/accounts { joined }
import ./helpers/party { Party, play_after, start_duel, start_game, start_with_robots }
import ./helpers/sample_games { duel_hands }
import ./helpers/stacked_deal { hand_with }

with scenarios

test "only a rival can skip a turn, and only once its time has run out" {
  play(() => {
    party = start_duel()
    (first, second) = party.next_to_play()
    skipping = Server.absence.skip(party.code, 1)
    wait(115s)
    expect party.send(second, skipping) fails e and e.message == "They still have time to play."
    wait(5s)
    expect party.send(first, skipping) fails e and e.message == "You can't skip your own turn."
    expect joined("mal").send(skipping) fails e and e.kind is :forbidden
    party.send(second, skipping)
    expect party.send(second, skipping) fails e and e.message.contains("moved on")
    expect party.send(first, Server.absence.skip(party.code, 2)) fails e
      and e.message.contains("still have time")
  })
}

test "a late player can still play, and the next gets their full time" {
  play(() => {
    party = start_duel()
    (first, _) = party.next_to_play()
    wait(1h)
    party.play_plainly(first)
    expect party.send(first, Server.absence.skip(party.code, 2)) fails e
      and e.message.contains("still have time")
  })
}

test "at leisure, a turn lasts a day" {
  play(() => {
    (ann, bo) = (joined("ann"), joined("bo"))
    code = ann.send(Server.hotels.open("The Ritz", :leisurely))
    bo.send(Server.lobby.join(code))
    ann.send(Server.dealing.deal(code))
    party = Party { code, players: [ann, bo] }
    (_, waiting) = party.next_to_play()
    wait(23h)
    expect party.send(waiting, Server.absence.skip(code, 1)) fails e
      and e.message.contains("still have time")
    wait(1h)
    party.send(waiting, Server.absence.skip(code, 1))
  })
}

test "a resignation restarts the clock only if it passes the turn on" {
  play(() => {
    party = start_game(["ann", "bo", "cy", "di"].map(name => joined(name)))
    dealt = party.game()
    wait(1m)
    party.resign((dealt.current + 1) % 4)
    expect party.game().turn_ends == dealt.turn_ends
    party.resign(dealt.current)
    game = party.game()
    expect game.turn_ends >= dealt.turn_ends + 1m and game.current == (dealt.current + 2) % 4
  })
}

test "if a late move and a skip arrive together, only one of them counts" {
  play(() => {
    party = start_duel()
    (first, second) = party.next_to_play()
    wait(3m)
    racing = [(first, party.plain_move(first)), (second, Server.absence.skip(party.code, 1))]
    simulate(only: [], () => {
      replies = tasks.map_index(2, i => party.players[racing[i].0].post_call(racing[i].1))
      expect replies.count(reply => reply.status() == 200) == 1
    })

    expect party.game(first).turn == 2
  })
}

test "a game goes on without someone who resigns, but the last one left doesn't win" {
  play(() => {
    party = start_game(["ann", "bo", "cy"].map(name => joined(name)))
    (leaver, second) = party.next_to_play()
    (third, resigning) = ((second + 1) % 3, Server.absence.resign(party.code))
    expect joined("mal").send(resigning) fails e and e.kind is :forbidden
    party.resign(leaver)
    for seat in [second, third, second] { party.play_plainly(seat) }

    wait(3m)
    for call in [party.plain_move(leaver), Server.absence.skip(party.code, 5), resigning] {
      expect party.send(leaver, call) fails e and e.message == "You've resigned from this game."
    }

    party.resign(second)
    expect party.game(third).is_over and party.game(third).winners.is_empty()
  })
}

test "robots don't play on by themselves" {
  play(() => {
    party = start_with_robots(joined("ann"), 3)
    party.resign(0)
    wait(1m)
    expect party.game().is_over and party.game().guests.is_empty()
  })
}

test "a player watches the clock run out, skips their rival, and then resigns" with test_tabs {
  play(() => {
    party = start_duel()
    (first, second) = party.next_to_play()
    rival = ["ann", "bo"][first]
    (late, waiting) = (party.tab(first), party.tab(second))
    wait(90s)
    expect waiting.texts(css("[role=timer]")) == ["0:30"]
    wait(32s)
    waiting.click("Skip {rival}'s turn")
    expect becomes_true(2s, () => late.is_visible("You ran out of time."))

    waiting.click("Resign")
    waiting.click("Resign from the game")
    expect becomes_true(2s, () => late.is_visible("Nobody wins"))
    expect not late.is_visible("Ring the bell")
  })
}

test "the hotel closes after 1,000 turns, even if every one is skipped" with test_tabs {
  set_time_limit(3m)
  play_after(duel_hands(), [], party => {
    party.skip(999)
    tab = party.tab(0)
    expect tab.texts(css("h1")) == ["Bo's turn"]
    tab.close()

    party.skip(1)
    ended = party.tab(0)
    expect ended.texts(css("h1")) == ["Nobody wins"]
    expect ended.texts(css(".finale h2")) == ["The hotel has closed after 1,000 turns"]
    ended.visit("/")
    expect ended.is_visible("Recent stays")
    expect ended.texts(css(".past + .listing .badge")) == ["Nobody wins"]
  })
}

test "a player can think better of resigning, and if they do resign, both pages say so"
    with test_tabs {
  play_after(duel_hands(), [], party => {
    (anns, bos) = (party.tab(0), party.tab(1))
    bos.click("Resign")
    bos.click("Cancel")
    wait(1s)
    expect party.game().resigned.is_empty()

    bos.click("Resign")
    bos.click("Resign from the game")
    for (tab, line) in [(anns, "Bo resigned."), (bos, "You resigned.")] {
      expect becomes_true(2s, () => tab.texts(css("h1")) == ["Nobody wins"])
      expect tab.texts(css(".finale h2")) == ["Too few people are left to play"]
      expect tab.texts(css(".logbook li")) == [line]
    }
  })
}

test "on a phone the last card is told above the hotel, until a turn is skipped" with test_tabs {
  set_time_limit(2m)
  hands = [hand_with([31, 37, 44], [:odd_rooms]), hand_with([27, 36, 49], [])]
  play_after(hands, [], party => {
    (anns, bos) = (party.tab(0), party.tab(1))
    for tab in [anns, bos] { tab.resize(360, 800) }
    anns.click(css("[data-card=odd_rooms]"))
    anns.click("Check into room 8")
    anns.click("Ring the bell")
    for (tab, who) in [(anns, "You"), (bos, "Ann")] {
      line = "{who} played Odd rooms. Everyone doubles their room number, less one."
      expect becomes_true(2s, () => tab.is_visible(line))
      expect tab.bounding_box(css(".last-card")).y < tab.bounding_box(css(".building")).y
    }

    wait(2m)
    expect becomes_true(2s, () => anns.is_visible("Skip Bo's turn"))
    anns.click("Skip Bo's turn")
    expect anns.count(css(".last-card")) == 0
    expect anns.texts(css(".logbook li"))[0] == "Bo ran out of time."
  })
}

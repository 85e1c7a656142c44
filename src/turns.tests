import calls { ExportCall }
import tasks
import test_tabs { BrowserTab, css }
import server/scenarios { becomes_true, kill, start, wait }
import ./main
import ./helpers/accounts { joined }
import ./helpers/lobbies { gather }
import ./helpers/pages { in_words }
import ./helpers/party { play_after, start_duel, start_game, Turns }
import ./helpers/stacked_deal { hand_with }

with scenarios

test "a turn checks a guest in, replaces the card and passes play on, even after a restart" {
  main.play(() => {
    party = start_duel()
    (first, second) = party.next_to_play()
    before = party.game(first)
    party.play([(before.my_cards[1], 4)])
    kill()
    start([])
    after = party.game(first)
    expect after.guests is [guest] and guest.is_in(4) and guest.seat == before.my_seat
    expect after.my_cards[..2] == [before.my_cards[0], before.my_cards[2]]
    expect not before.my_cards.has(after.my_cards[2]) and after.my_lucky == before.my_lucky
    expect after.turn == 2 and after.current == party.game(second).my_seat
  })
}

test "each kind of illegal turn is explained, and changes nothing" {
  main.play(() => {
    party = start_duel()
    (first, second) = party.next_to_play()
    (on_turn, waiting, before) = (party.players[first], party.players[second], party.game(first))
    held = before.my_cards[0]
    not_held = Card.all.first_where(card => not before.my_cards.has(card)) else never
    for (player, call, reason) in [
      (waiting, party.plain_move(second), "It isn't your turn."),
      (joined("mal"), party.plain_move(first), "You don't have a seat"),
      (on_turn, Server.turns.play(party.code, 1, not_held, 1), "You don't hold that card."),
      (on_turn, Server.turns.play(party.code, 1, held, none), "Choose an empty room below ten"),
      (on_turn, Server.turns.play(party.code, 2, held, 1), "The game has moved on."),
      (on_turn, Server.turns.play(gather([on_turn]), 1, held, 1), "The host hasn't dealt yet."),
    ] {
      expect player.send(call) fails e and e.message.contains(reason)
    }

    expect party.game(first) == before
  })
}

test "a caller without the page can't check in outside rooms 1 to 9" {
  main.play(() => {
    party = start_duel()
    (first, _) = party.next_to_play()
    call = party.plain_move(first)
    for room in [0, 10, 25] {
      forged = ExportCall<()> { ..call, body: call.body.replace(`"room":9`, `"room":` + "{room}") }
      expect party.send(first, forged) fails e
        and e.message == "A new guest needs a room below ten."
    }
  })
}

test "of three cards that are sent for one turn at once, only one is played" {
  main.play(() => {
    party = start_duel()
    (first, _) = party.next_to_play()
    moves = party.game(first).my_cards.map(card => Server.turns.play(party.code, 1, card, 5))
    simulate(only: [], () => {
      replies = tasks.map_index(3, i => party.players[first].post_call(moves[i]))
      expect replies.count(reply => reply.status() == 200) == 1
    })

    expect party.game(first).logbook.size == 1
  })
}

test "a turn is saved once and whole, even if the server crashes or its disk fails" {
  set_time_limit(2m)
  main.play(() => {
    party = start_duel()
    (first, _) = party.next_to_play()
    same_call = party.players[first].with_header("idempotency-key", "turn-1")
    (move, held) = (party.plain_move(first), party.game(first).my_cards)
    _ = simulate(() => same_call.post_call(move))
    same_call.send(move)
    game = party.game(first)
    expect game.guests.size == 1 and game.logbook.size == 1 and game.my_cards[..2] == held[1..]
  })
}

test "a game ends when someone has checked out of two of their own lucky numbers" {
  main.play(() => {
    party = start_game(["ann", "bo", "cy"].map(name => joined(name)))
    game = party.play_out()
    expect not game.winners.is_empty()
    for seat in 0..3 {
      own = game.checked_out.filter(guest => guest.seat == seat)
      lucky = party.game(seat).my_lucky
      expect own.all(guest => guest.is_in_any(lucky)) and game.winners.has(seat) == (own.size >= 2)
      expect party.play_plainly(seat) fails e and e.message == "This game is over."
    }
  })
}

// ## Through the page

fn choose(tab: BrowserTab, card: Card) { tab.click(css("[data-card={card.name}]")) }

test "a card is previewed, and only the rooms that it leaves empty are offered" with test_tabs {
  main.play(() => {
    party = start_duel()
    (first, second) = party.next_to_play()
    party.play([(party.game(first).my_cards[0], 4)])
    tab = party.tab(second)
    for card in party.game(second).my_cards {
      destination = [5, 7, 14, 8, 7, 3, 7, 14, 3][Int(card)]
      choose(tab, card)
      expect tab.texts(css(".window.occupied")) == ["{destination}"]
      expect tab.attribute(css(".trails line"), "x1") == "35%"
      expect tab.attribute(css(".trails line"), "x2") == "{destination % 10 * 10 - 5}%"
      expect tab.count(css(".vacancy")) == if destination < 10 { 8 } else { 9 }
      expect not tab.is_visible("Check into room {destination}")
      expect tab.is_disabled("Ring the bell")
      tab.click("Check into room 4")
    }

    expect party.game(first).turn == 2
    tab.click("Ring the bell")
    played = party.game(first).logbook[0].event
    expect played is :played(_, room, _) and room == 4 and tab.count(css(".window.occupied")) == 2
  })
}

test "a card that leaves no room below ten is played with no check-in" with test_tabs {
  hands = List.filled(4, hand_with([21, 22, 23], [:mirror, :carousel, :neighbors]))
  turns: Turns = [
    (:mirror, 1), (:mirror, 1), (:mirror, 2), (:mirror, 2),
    (:carousel, 7), (:carousel, 5), (:carousel, 3), (:carousel, 9),
    (:neighbors, 2),
  ]
  play_after(hands, turns, party => {
    // Only room 9 is empty. Bo first picks a room that another card would leave.
    (tab, rival) = (party.tab(1), party.tab(2))
    expect tab.texts(css(".window.occupied")).join(" ") == "1 2 3 4 5 6 7 8 10"
    choose(tab, :next_door)
    tab.click("Check into room 1")
    choose(tab, :neighbors)
    expect tab.is_visible("Neighbors leaves no room below ten, so nobody would check in.")
    expect tab.count(css(".vacancy")) == 0
    tab.click("Ring the bell")

    expect becomes_true(2s, () => rival.is_visible("Your turn"))
    expect rival.texts(css(".window.occupied")).join(" ") == "1 2 3 4 5 6 7 8 9"
    expect rival.texts(css(".logbook li"))[0] == "Bo played Neighbors and found no vacancy."
  })
}

test "a player who is waiting can preview a card, until the game moves on" with test_tabs {
  main.play(() => {
    party = start_duel()
    (first, second) = party.next_to_play()
    tab = party.tab(second)
    choose(tab, party.game(second).my_cards[0])
    expect tab.count(css(".vacancy")) == 0 and tab.is_disabled("Ring the bell")
    party.play_plainly(first)
    expect becomes_true(2s, () => tab.texts(css(".window.occupied")) == ["9"])
    expect tab.count(css("[aria-pressed=true]")) == 0
  })
}

test "a card says that it reaches a lucky room just when playing it checks one out" with test_tabs {
  set_time_limit(2m)
  main.play(() => {
    party = start_duel()
    (first, second) = party.next_to_play()
    for turn in 0..100 {
      seat = if turn % 2 == 0 { first } else { second }
      before = party.game(seat)
      if before.is_over { return }
      tab = party.tab(seat)
      promised = tab.texts(css("[data-card={before.my_cards[0].name}] .reaches"))
      tab.close()

      party.play_plainly(seat)
      leavers = party.game(seat).checked_out[before.checked_out.size..].list()
      own = leavers.filter(guest => guest.seat == before.my_seat).map(guest => "{guest.room}")
      expect promised.join("") == if own.is_empty() { "" } else { "Reaches {in_words(own)}" }
    }
  })
}

test "a turn is played once, whatever the network does" with test_tabs {
  main.play(() => {
    party = start_duel()
    (first, _) = party.next_to_play()
    tab = party.tab(first)
    choose(tab, party.game(first).my_cards[0])
    tab.click("Check into room 2")
    tab.set_network(each(:lost_request(1), :lost_reply(1), :repeat(5s)))
    tab.click("Ring the bell")
    wait(45s)
    expect tab.count(css(".logbook li")) == 1 and not tab.screen().contains("moved on")
  })
}

test "a turn that's overtaken by one from another device is refused" with test_tabs {
  main.play(() => {
    party = start_duel()
    (first, second) = party.next_to_play()
    tab = party.tab(first)
    choose(tab, party.game(first).my_cards[1])
    tab.click("Check into room 5")
    tab.set_network(:late_request(5s))
    tab.click("Ring the bell")
    for seat in [first, second] { party.play_plainly(seat) }
    wait(45s)
    expect tab.is_visible("The game has moved on. Take another look.")
    expect party.game(first).turn == 3
  })
}

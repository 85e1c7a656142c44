import calls { ExportCall }
import tasks
import test_tabs { BrowserTab, css }
import server/scenarios { TestClient, becomes_true, kill, start, wait }
import ../share/guests { move_all, vacancies }
import ./dealing { game_seen_by, start_game }
import ./hotel_view { GameView }
import ./main
import ./helpers/accounts { joined }
import ./helpers/lobbies { gather }
import ./helpers/pages { in_words }
import ./helpers/stacked_deal { hand_with, play_with_hands }

with scenarios

pub data Duel { code: Text, first: TestClient, second: TestClient }

// Starts a game between Ann, who is in seat 0, and Bo. Either of them may go first.
pub fn start_duel() -> Duel {
  (ann, bo) = (joined("ann"), joined("bo"))
  code = start_game([ann, bo])
  if game_seen_by(ann, code).current == 0 { return Duel { code, first: ann, second: bo } }
  Duel { code, first: bo, second: ann }
}

// The call that plays their first card, and takes the highest empty room.
pub fn plain_move(player: TestClient, code: Str) -> ExportCall<()> {
  game = game_seen_by(player, code)
  card = game.my_cards[0]
  Server.turns.play(code, game.turn, card, vacancies(move_all(game.guests, card)).max())
}

// Returns the finished game as the first of these players sees it.
pub fn play_out(players: [TestClient], code: Str) -> GameView {
  loop {
    for player in players {
      game = game_seen_by(player, code)
      if game.is_over { return game_seen_by(players[0], code) }
      if game.current == game.my_seat { player.send(plain_move(player, code)) }
    }
  }
}

test "a turn checks a guest in, replaces the card and passes play on, even after a restart" {
  main.play(() => {
    Duel { code, first, second } = start_duel()
    before = game_seen_by(first, code)
    first.send(Server.turns.play(code, 1, before.my_cards[1], 4))
    kill()
    start([])
    after = game_seen_by(first, code)
    expect after.guests is [guest] and guest.is_in(4) and guest.seat == before.my_seat
    expect after.my_cards[..2] == [before.my_cards[0], before.my_cards[2]]
    expect not before.my_cards.has(after.my_cards[2]) and after.my_lucky == before.my_lucky
    expect after.turn == 2 and after.current == game_seen_by(second, code).my_seat
  })
}

test "each kind of illegal turn is explained, and changes nothing" {
  main.play(() => {
    Duel { code, first, second } = start_duel()
    before = game_seen_by(first, code)
    held = before.my_cards[0]
    not_held = Card.all.first_where(card => not before.my_cards.has(card)) else never
    for (player, call, reason) in [
      (second, plain_move(second, code), "It isn't your turn."),
      (joined("mal"), plain_move(first, code), "You don't have a seat"),
      (first, Server.turns.play(code, 1, not_held, 1), "You don't hold that card."),
      (first, Server.turns.play(code, 1, held, none), "Choose an empty room below ten"),
      (first, Server.turns.play(code, 2, held, 1), "The game has moved on."),
      (first, Server.turns.play(gather([first]), 1, held, 1), "The host hasn't dealt yet."),
    ] {
      expect player.send(call) fails e and e.message.contains(reason)
    }

    expect game_seen_by(first, code) == before
  })
}

test "a caller without the page can't check in outside rooms 1 to 9" {
  main.play(() => {
    Duel { code, first, .. } = start_duel()
    call = plain_move(first, code)
    for room in [0, 10, 25] {
      forged = ExportCall<()> { ..call, body: call.body.replace(`"room":9`, `"room":` + "{room}") }
      expect first.send(forged) fails e and e.message == "A new guest needs a room below ten."
    }
  })
}

test "of three cards that are sent for one turn at once, only one is played" {
  main.play(() => {
    Duel { code, first, .. } = start_duel()
    cards = game_seen_by(first, code).my_cards
    simulate(only: [], () => {
      replies = tasks.map_index(3, i => first.post_call(Server.turns.play(code, 1, cards[i], 5)))
      expect replies.count(reply => reply.status() == 200) == 1
    })

    expect game_seen_by(first, code).logbook.size == 1
  })
}

test "a turn is saved once and whole, even if the server crashes or its disk fails" {
  set_time_limit(2m)
  main.play(() => {
    Duel { code, first, .. } = start_duel()
    (same_call, move) = (first.with_header("idempotency-key", "turn-1"), plain_move(first, code))
    held = game_seen_by(first, code).my_cards
    _ = simulate(() => same_call.post_call(move))
    same_call.send(move)
    game = game_seen_by(first, code)
    expect game.guests.size == 1 and game.logbook.size == 1 and game.my_cards[..2] == held[1..]
  })
}

test "a game ends when someone has checked out of two of their own lucky numbers" {
  main.play(() => {
    (ann, bo, cy) = (joined("ann"), joined("bo"), joined("cy"))
    code = start_game([ann, bo, cy])
    game = play_out([ann, bo, cy], code)
    expect not game.winners.is_empty()
    for seat, player in [ann, bo, cy] {
      own = game.checked_out.filter(guest => guest.seat == seat)
      lucky = game_seen_by(player, code).my_lucky
      expect own.all(guest => guest.is_in_any(lucky)) and game.winners.has(seat) == (own.size >= 2)
      expect player.send(plain_move(player, code)) fails e and e.message == "This game is over."
    }
  })
}

// ## Through the page

fn choose(tab: BrowserTab, card: Card) { tab.click(css("[data-card={card.name}]")) }

test "a card is previewed, and only the rooms that it leaves empty are offered" with test_tabs {
  main.play(() => {
    Duel { code, first, second } = start_duel()
    first.send(Server.turns.play(code, 1, game_seen_by(first, code).my_cards[0], 4))
    tab = second.open_tab("/hotels/{code}")
    for card in game_seen_by(second, code).my_cards {
      destination = [5, 7, 14, 8, 7, 3, 7, 14, 3][Int(card)]
      choose(tab, card)
      expect tab.texts(css(".window.occupied")) == ["{destination}"]
      expect tab.attribute(css(".trails line"), "x1") == "35%"
      expect tab.attribute(css(".trails line"), "x2") == "{destination % 10 * 10 - 5}%"
      expect tab.count(css(".vacancy")) == if destination < 10 { 8 } else { 9 }
      expect not tab.is_visible("Check into room {destination}")
      expect tab.is_disabled("Ring the bell")
      tab.click("Check into room 4")
    }

    expect game_seen_by(first, code).turn == 2
    tab.click("Ring the bell")
    played = game_seen_by(first, code).logbook[0].event
    expect played is :played(_, room, _) and room == 4 and tab.count(css(".window.occupied")) == 2
  })
}

test "a card that leaves no room below ten is played with no check-in" with test_tabs {
  play_with_hands([hand_with([21, 22, 23], [:mirror, :carousel, :neighbors])], () => {
    players = ["ann", "bo", "cy", "di"].map(name => joined(name))
    code = start_game(players)
    for i, room in [1, 1, 2, 2, 7, 5, 3, 9, 2] {
      card = [Card.mirror, :carousel, :neighbors][i / 4]
      players[i % 4].send(Server.turns.play(code, i + 1, card, room))
    }

    // Only room 9 is empty. Bo first picks a room that another card would leave.
    (tab, rival) = (players[1].open_tab("/hotels/{code}"), players[2].open_tab("/hotels/{code}"))
    expect tab.texts(css(".window.occupied")).join(" ") == "1 2 3 4 5 6 7 8 10"
    choose(tab, :next_door)
    tab.click("Check into room 1")
    choose(tab, :neighbors)
    expect tab.is_visible("Neighbors leaves no room below ten, so nobody would check in.")
    expect tab.count(css(".vacancy")) == 0
    tab.click("Ring the bell")

    expect becomes_true(2s, () => rival.is_visible("Your turn"))
    expect rival.texts(css(".window.occupied")).join(" ") == "1 2 3 4 5 6 7 8 9"
    expect rival.texts(css(".logbook li"))[0] == "bo played Neighbors and found no vacancy."
  })
}

test "a player who is waiting can preview a card, until the game moves on" with test_tabs {
  main.play(() => {
    Duel { code, first, second } = start_duel()
    tab = second.open_tab("/hotels/{code}")
    choose(tab, game_seen_by(second, code).my_cards[0])
    expect tab.count(css(".vacancy")) == 0 and tab.is_disabled("Ring the bell")
    first.send(plain_move(first, code))
    expect becomes_true(2s, () => tab.texts(css(".window.occupied")) == ["9"])
    expect tab.count(css("[aria-pressed=true]")) == 0
  })
}

test "a card says that it reaches a lucky room just when playing it checks one out" with test_tabs {
  set_time_limit(2m)
  main.play(() => {
    Duel { code, first, second } = start_duel()
    for turn in 0..100 {
      player = if turn % 2 == 0 { first } else { second }
      before = game_seen_by(player, code)
      if before.is_over { return }
      tab = player.open_tab("/hotels/{code}")
      promised = tab.texts(css("[data-card={before.my_cards[0].name}] .reaches"))
      tab.close()

      player.send(plain_move(player, code))
      leavers = game_seen_by(player, code).checked_out[before.checked_out.size..].list()
      own = leavers.filter(guest => guest.seat == before.my_seat).map(guest => "{guest.room}")
      expect promised.join("") == if own.is_empty() { "" } else { "Reaches {in_words(own)}" }
    }
  })
}

test "a turn is played once, whatever the network does" with test_tabs {
  main.play(() => {
    Duel { code, first, .. } = start_duel()
    tab = first.open_tab("/hotels/{code}")
    choose(tab, game_seen_by(first, code).my_cards[0])
    tab.click("Check into room 2")
    tab.set_network(each(:lost_request(1), :lost_reply(1), :repeat(5s)))
    tab.click("Ring the bell")
    wait(45s)
    expect tab.count(css(".logbook li")) == 1 and not tab.screen().contains("moved on")
  })
}

test "a turn that's overtaken by one from another device is refused" with test_tabs {
  main.play(() => {
    Duel { code, first, second } = start_duel()
    tab = first.open_tab("/hotels/{code}")
    choose(tab, game_seen_by(first, code).my_cards[1])
    tab.click("Check into room 5")
    tab.set_network(:late_request(5s))
    tab.click("Ring the bell")
    for player in [first, second] { player.send(plain_move(player, code)) }
    wait(45s)
    expect tab.is_visible("The game has moved on. Take another look.")
    expect game_seen_by(first, code).turn == 3
  })
}

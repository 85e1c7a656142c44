import calls { ExportCall }
import tasks
import server/scenarios { TestClient, kill, start }
import ../share/guests { move_all, vacancies }
import ./account { joined }
import ./dealing { game_seen_by, start_game }
import ./hotel_view { GameView }
import ./lobby { gather }
import ./main

with scenarios

pub data Duel { code: Text, first: TestClient, second: TestClient }

// Starts a game between Ann, who is in seat 0, and Bo. Either of them may go first.
pub fn start_duel() -> Duel {
  (ann, bo) = (joined("ann"), joined("bo"))
  code = start_game([ann, bo])
  if game_seen_by(ann, code).current == 0 { return Duel { code, first: ann, second: bo } }
  Duel { code, first: bo, second: ann }
}

// The call that plays their first card, and takes the highest empty room.
pub fn plain_move(player: TestClient, code: Str) -> ExportCall<()> {
  game = game_seen_by(player, code)
  card = game.my_cards[0]
  Server.turns.play(code, game.turn, card, vacancies(move_all(game.guests, card)).max())
}

// Returns the finished game as the first of these players sees it.
pub fn play_out(players: [TestClient], code: Str) -> GameView {
  loop {
    for player in players {
      game = game_seen_by(player, code)
      if game.is_over { return game_seen_by(players[0], code) }
      if game.current == game.my_seat { player.send(plain_move(player, code)) }
    }
  }
}

test "a turn checks a guest in, replaces the card and passes play on, even after a restart" {
  main.play(() => {
    Duel { code, first, second } = start_duel()
    before = game_seen_by(first, code)
    first.send(Server.turns.play(code, 1, before.my_cards[1], 4))
    kill()
    start([])
    after = game_seen_by(first, code)
    expect after.guests is [guest] and guest.is_in(4) and guest.seat == before.my_seat
    expect after.my_cards[..2] == [before.my_cards[0], before.my_cards[2]]
    expect not before.my_cards.has(after.my_cards[2]) and after.my_lucky == before.my_lucky
    expect after.turn == 2 and after.current == game_seen_by(second, code).my_seat
  })
}

test "each kind of illegal turn is explained, and changes nothing" {
  main.play(() => {
    Duel { code, first, second } = start_duel()
    before = game_seen_by(first, code)
    held = before.my_cards[0]
    not_held = Card.all.first_where(card => not before.my_cards.has(card)) else never
    for (player, call, reason) in [
      (second, plain_move(second, code), "It isn't your turn."),
      (joined("mal"), plain_move(first, code), "You don't have a seat"),
      (first, Server.turns.play(code, 1, not_held, 1), "You don't hold that card."),
      (first, Server.turns.play(code, 1, held, none), "Choose an empty room below ten"),
      (first, Server.turns.play(code, 2, held, 1), "The game has moved on."),
      (first, Server.turns.play(gather([first]), 1, held, 1), "The host hasn't dealt yet."),
    ] {
      expect player.send(call) fails e and e.message.contains(reason)
    }

    expect game_seen_by(first, code) == before
  })
}

test "a caller without the page can't check in outside rooms 1 to 9" {
  main.play(() => {
    Duel { code, first, .. } = start_duel()
    call = plain_move(first, code)
    for room in [0, 10, 25] {
      forged = ExportCall<()> { ..call, body: call.body.replace(`"room":9`, `"room":` + "{room}") }
      expect first.send(forged) fails e and e.message == "A new guest needs a room below ten."
    }
  })
}

test "of three cards that are sent for one turn at once, only one is played" {
  main.play(() => {
    Duel { code, first, .. } = start_duel()
    cards = game_seen_by(first, code).my_cards
    simulate(only: [], () => {
      replies = tasks.map_index(3, i => first.post_call(Server.turns.play(code, 1, cards[i], 5)))
      expect replies.count(reply => reply.status() == 200) == 1
    })

    expect game_seen_by(first, code).logbook.size == 1
  })
}

test "a turn is saved once and whole, even if the server crashes or its disk fails" {
  set_time_limit(2m)
  main.play(() => {
    Duel { code, first, .. } = start_duel()
    (same_call, move) = (first.with_header("idempotency-key", "turn-1"), plain_move(first, code))
    held = game_seen_by(first, code).my_cards
    _ = simulate(() => same_call.post_call(move))
    same_call.send(move)
    game = game_seen_by(first, code)
    expect game.guests.size == 1 and game.logbook.size == 1 and game.my_cards[..2] == held[1..]
  })
}

test "a game ends when someone has checked out of two of their own lucky numbers" {
  main.play(() => {
    (ann, bo, cy) = (joined("ann"), joined("bo"), joined("cy"))
    code = start_game([ann, bo, cy])
    game = play_out([ann, bo, cy], code)
    expect not game.winners.is_empty()
    for seat, player in [ann, bo, cy] {
      own = game.checked_out.filter(guest => guest.seat == seat)
      lucky = game_seen_by(player, code).my_lucky
      expect own.all(guest => guest.is_in_any(lucky)) and game.winners.has(seat) == (own.size >= 2)
      expect player.send(plain_move(player, code)) fails e and e.message == "This game is over."
    }
  })
}

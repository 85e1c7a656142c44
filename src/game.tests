// These play without a server, so that they can choose the lucky numbers.

const no_luck: List<List<LuckyNumber>> = []

// A two-player game in which it's seat 0's turn. Each guest is given as a seat and a room.
pub fn game_with(placed: [(Int, Int)]) -> Game {
  var guests = List<Guest>()
  for i, (seat, number) in placed {
    guests.push(Guest { arrived: i + 1, seat, room: rooms.numbered(number) })
  }

  Game { player_count: 2, current: 0, turn: placed.size + 1, guests }
}

pub fn with_guests(game: Game, placed: [(Int, Int)]) -> Game {
  Game { ..game, guests: game_with(placed).guests }
}

fn shown(guests: [Guest]) -> Text { guests.map(guest => "{guest.seat}:{guest.room}").join(" ") }

test "a card moves everyone, and the new guest can take a room that it has just emptied" {
  var game = game_with([(0, 3), (1, 7)])
  _ = game.play(Move { card: :double, room: 3 }, no_luck)
  expect shown(game.guests) == "0:6 1:14 0:3" and game.current == 1 and game.turn == 4
}

test "the new guest can't take a room that the card has just filled, or stay outside" {
  var game = game_with([(0, 3)])
  expect game.play(Move { card: :double, room: 6 }, no_luck) fails IllegalMove.room_taken
  expect game.play(Move { card: :double, room: none }, no_luck) fails IllegalMove.room_needed
  expect game == game_with([(0, 3)])
}

test "nobody checks in if the card leaves no room below ten" {
  var game = game_with(List.filled_by(10, i => (0, i + 1)))
  expect game.play(Move { card: :mirror, room: 9 }, no_luck) fails IllegalMove.room_taken
  _ = game.play(Move { card: :mirror, room: none }, no_luck)
  expect game.guests.size == 10 and game.current == 1
}

test "a card delivers a rival's guest, but nobody checks out from another's lucky number" {
  var game = game_with([(1, 12), (0, 15), (1, 20)])
  leaving = game.play(Move { card: :double, room: 1 }, [[40, 41, 42], [24, 30, 50]])
  expect shown(leaving) == "1:24" and shown(game.guests) == "0:30 1:40 0:1"
  expect not game.is_over()
}

test "a lucky number works once for each player who has it" {
  lucky: List<List<LuckyNumber>> = [[25, 41, 42], [25, 30, 50]]
  var game = game_with([(0, 24), (0, 23), (1, 22)])
  for _ in 0..3 { _ = game.play(Move { card: :next_door, room: 1 }, lucky) }
  expect shown(game.checked_out) == "0:25 1:25" and not game.is_over()
}

test "a second checkout wins" {
  lucky: List<List<LuckyNumber>> = [[21, 22, 23], [25, 30, 50]]
  var game = game_with([(1, 24), (1, 28)])
  for _ in 0..2 { _ = game.play(Move { card: :next_door, room: 1 }, lucky) }
  expect game.is_over() and game.has_won(1) and not game.has_won(0)
}

test "players who get their second checkouts from one card share the win" {
  var game = game_with([(0, 11), (0, 12), (1, 13), (1, 14)])
  _ = game.play(Move { card: :double, room: 1 }, [[22, 24, 50], [26, 28, 50]])
  expect game.has_won(0) and game.has_won(1)
}

test "the guests of a player who has resigned still move, but don't check out" {
  var game = Game { ..game_with([(1, 12)]), player_count: 3 }
  game.resign(1)
  _ = game.play(Move { card: :double, room: 1 }, [[21], [24], [25]])
  expect shown(game.guests) == "1:24 0:1" and game.current == 2 and not game.is_over()
}

test "play goes round a full table, past those who have resigned, until one player is left" {
  var game = Game(6, first: 4), order = List<Seat>()
  game.resign(0)
  game.resign(2)
  for _ in 0..4 {
    game.end_turn()
    order.push(game.current)
  }

  expect order == [5, 1, 3, 4] and game.turn == 5
  for next in [5, 1, 3] {
    expect not game.is_over()
    game.resign(game.current)
    expect game.current == next
  }

  expect game.is_over() and game.winners().is_empty()
}

test "the longest game keeps its guests apart, and ends with no winner" {
  set_time_limit(2m)
  var game = Game(6, 0)
  while not game.is_over() { _ = game.play(Move { card: :double, room: 9 }, no_luck) }
  expect Set.of(game.guests.map(guest => guest.room.decimal())).size == 1_000
  expect game.guests[0].room == rooms.numbered(9).shl(999)
}

// This says where a guest goes in another way than the cards do, by floors and doors.
fn modeled(card: Card, room: Int) -> Int {
  (floor, door) = ((room - 1) / 10, (room - 1) % 10)
  match card {
    :next_door => room + 1
    :three_along => room + 3
    :double => room + room
    :odd_rooms => room + room - 1
    :elevator => 10 * (floor + 1) + door + 1
    :neighbors => 10 * floor + (door ^ 1) + 1
    :mirror => 10 * floor + (9 - door) + 1
    :staircase => 10 * (floor ^ 1) + door + 1
    :carousel => 10 * floor + (door + 9) % 10 + 1
  }
}

test "a game matches a plain model" (turns: [(Card, CheckInRoom); 24], dealt: [LuckyNumber; 9]) {
  lucky = List.filled_by(3, seat => Set.of(dealt[3 * seat..3 * seat + 3]).keys())
  var game = Game(3, 0), left = copy lucky, model = List<(Int, Int)>()
  for turn, (card, room) in turns {
    model = model.map(((seat, number)) => (seat, modeled(card, number)))
    if model.any(((_, number)) => number == room) {
      expect game.play(Move { card, room }, lucky) fails IllegalMove.room_taken
      return
    }

    for (seat, number) in copy model {
      if left[seat].any(n => n == number) { model.retain(guest => guest.1 != number) }
      left[seat].retain(n => n != number)
    }

    model.push((turn % 3, room))
    _ = game.play(Move { card, room }, lucky)
    expect shown(game.guests) == model.map(((seat, number)) => "{seat}:{number}").join(" ")
    for seat in 0..3 {
      expect game.has_won(seat) == (lucky[seat].size - left[seat].size >= 2)
    }

    if game.is_over() { return }
  }
}

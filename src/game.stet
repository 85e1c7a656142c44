// The rules of play. A Game has only what every player may see, so a turn is told the lucky
// numbers.
import server/store
import ../share/cards { Card, destination }
import ../share/guests { are_apart, Guest, move_all, unused, vacancies }
import ../share/house_rules {
  CheckInRoom, checkouts_to_win, LuckyNumber, max_players, max_turns, min_players, Seat,
}
import ../share/rooms

pub type PlayerCount = Int where min_players <= it <= max_players

pub type Game {
  pub readonly player_count: PlayerCount,
  pub readonly current: Seat,
  pub readonly turn: Int = 1,
  pub readonly guests: List<Guest> = [],
  pub readonly checked_out: List<Guest> = [],  // Each has the room that they left from.
  pub readonly resigned: List<Seat> = [],
  is_abandoned: Bool = false,
}
  // No two guests ever share a room.
  // allow(slow-guard): each turn adds one guest at most, so max_turns limits them.
  claim are_apart(@guests)

pub Game is store.Row

// `room` is for the new guest. It's none if the card leaves no room below ten empty.
pub data Move { card: Card, room: CheckInRoom? }

pub type IllegalMove = room_taken | room_needed

pub fn Game.new(player_count: PlayerCount, first: Seat) -> Game {
  claim result.player_count == player_count and result.current == first and result.turn == 1
  claim result.guests.is_empty() and result.checked_out.is_empty() and result.resigned.is_empty()
  claim not result.is_over()

  Game { player_count, current: first }
}

pub fn Game.has_won(self, seat: Int) -> Bool {
  // This says 2, and not `checkouts_to_win`, so that a slip in that constant fails the proof.
  claim result == (@checked_out.count(guest => guest.seat == seat) >= 2)

  @checked_out.count(guest => guest.seat == seat) >= checkouts_to_win
}

fn Game.seats(self) -> List<Seat> { List.filled_by(@player_count, seat => Seat(seat)) }

pub spec fn Game.is_playing(self, seat: Seat) -> Bool {
  seat < @player_count and not @resigned.has(seat)
}

pub fn Game.still_playing(self) -> List<Seat> {
  claim every seat: Seat { result.has(seat) == @is_playing(seat) }

  @seats().filter(seat => not @resigned.has(seat))
}

spec fn Game.has_two_playing(self) -> Bool {
  any a: Seat {
    any b: Seat { a != b and @is_playing(a) and @is_playing(b) }
  }
}

// Whether the turn is with the nearest player after `last` who hasn't resigned, if there is one.
spec fn Game.has_passed_on_from(self, last: Seat) -> Bool {
  every seat: Seat {
    if @is_playing(seat) {
      @is_playing(@current) and places_round(last, @current) <= places_round(last, seat)
    }
  }
}

// How far it is round a full table from one seat to another. A seat is farthest from itself.
spec fn places_round(from: Seat, to: Seat) -> Int { (to - from - 1 + max_players) % max_players }

pub fn Game.winners(self) -> List<Seat> {
  claim every seat: Seat {
    result.has(seat) == (seat < @player_count and @has_won(seat))
  }

  @seats().filter(seat => @has_won(seat))
}

pub fn Game.is_over(self) -> Bool {
  claim every seat: Seat {
    if @has_won(seat) { result }
  }

  // With no winner, it's over just when it has been abandoned or has had all of its turns. This
  // says 1_000, and not `max_turns`, so that a slip in that constant fails the proof.
  claim if every seat: Seat { not @has_won(seat) } { result == (@is_abandoned or @turn > 1_000) }

  @checked_out.any(guest => @has_won(guest.seat)) or @is_abandoned or @turn > max_turns
}

// A move is legal just when its room is empty once the card is played, or no room below ten is.
pub spec fn Game.has_room_for(self, move: Move) -> Bool {
  taken = @guests.map(guest => destination(move.card, guest.room.value()))
  match move.room {
    some(number) => not taken.has(number)
    none => every number in 1..10 { taken.has(number) }
  }
}

// Plays the current player's turn, and returns the guests who checked out. `lucky` has each seat's
// numbers.
pub fn Game.play(edit self, move: Move, lucky: [List<LuckyNumber>]) -> List<Guest> {
  claim succeeds == (old self).has_room_for(move)

  // Each guest goes where the card says. They check out if that's lucky, and otherwise stay there.
  claim if succeeds {
    every guest in old @guests {
      moved = guest.moved_by(move.card)
      if (old self).is_lucky(moved, lucky) { result.has(moved) } else { @guests.has(moved) }
    }
  }

  // Nobody checks out from any other room, and nobody appears but the new guest.
  claim if succeeds {
    every guest in result { (old self).is_lucky(guest, lucky) }
  }

  claim if succeeds { @checked_out == old @checked_out + result }
  claim if succeeds {
    @guests.size + result.size == old @guests.size + (if move.room is none { 0 } else { 1 })
  }

  claim if succeeds and move.room is some(number) {
    @guests.last() is some(guest) and guest.seat == old @current and guest.room.value() == number
  }

  // Play then passes on. Nobody resigns or comes back, and the game isn't abandoned.
  claim if succeeds { @turn == old @turn + 1 and @has_passed_on_from(old @current) }
  claim @player_count == old @player_count and @resigned == old @resigned
  claim @is_abandoned == old @is_abandoned
  claim if fails { identical(self, old self) }

  var staying = move_all(@guests, move.card)
  check_room(staying, move.room)
  leaving = @remove_lucky(edit staying, lucky)
  if move.room is some(number) {
    staying.push(Guest { arrived: @turn, seat: @current, room: rooms.numbered(number) })
  }

  @guests = staying
  @checked_out.extend(leaving)
  @end_turn()
  leaving
}

// Returns the game as `play` would leave it, or none if the move isn't legal.
pub fn Game.after_playing(self, move: Move, lucky: [List<LuckyNumber>]) -> Game? {
  var game = copy self
  _ = game.play(move, lucky) catch _ { return none }
  game
}

// Whether the same guests land on a number of their owner's, with either set of lucky numbers.
// Those whose owner has resigned don't count, since that player's numbers stay secret.
pub spec fn Game.lands_alike(
  self,
  move: Move,
  a: [List<LuckyNumber>],
  b: [List<LuckyNumber>],
) -> Bool {
  every guest in @guests {
    number = destination(move.card, guest.room.value())
    @resigned.has(guest.seat) or is_dealt(a, guest.seat, number) == is_dealt(b, guest.seat, number)
  }
}

// A lucky number makes no difference to a turn, unless one of its owner's guests lands on it.
pub proof fn Game.ignores_unreached_numbers(
  self,
  move: Move,
  a: [List<LuckyNumber>],
  b: [List<LuckyNumber>],
) {
  claim if @after_playing(move, a) returns with_a and @after_playing(move, b) returns with_b {
    if @lands_alike(move, a, b) { with_a == with_b }
  }

  if @lands_alike(move, a, b) {
    moved = move_all(@guests, move.card)
    prove every guest in moved { @is_lucky(guest, a) == @is_lucky(guest, b) }
  }
}

pub fn Game.end_turn(edit self) {
  claim @turn == old @turn + 1 and @has_passed_on_from(old @current)
  claim identical(self, Game { ..old self, turn: @turn, current: @current })

  playing = @still_playing()
  @turn += 1
  @current = playing.first_where(seat => seat > @current) else playing.first() else @current
}

// Their guests stay in the hotel and go on moving, but no longer check out.
pub fn Game.resign(edit self, seat: Seat) {
  claim @resigned == old @resigned + [seat] and @player_count == old @player_count
  claim @guests == old @guests and @checked_out == old @checked_out

  // Play passes on just if it was their turn.
  claim if old @current == seat {
    @turn == old @turn + 1 and @has_passed_on_from(seat)
  } else {
    @turn == old @turn and @current == old @current
  }

  // The game goes on for as long as two players are left, and never waits for the one who has gone.
  claim @is_abandoned == (old @is_abandoned or not @has_two_playing())
  claim @is_over() or @current != seat

  @resigned.push(seat)
  if @current == seat { @end_turn() }
  if @still_playing().size < min_players { @abandon() }
}

// Ends the game with no winner.
pub fn Game.abandon(edit self) {
  claim @is_over() and identical(self, Game { ..old self, is_abandoned: true })

  @is_abandoned = true
}

// This isn't told the lucky numbers, so a refusal can't give one away.
fn check_room(guests: [Guest], room: CheckInRoom?) {
  claim succeeds == match room {
    some(number) => every guest in guests { guest.room.value() != number }
    none => every number in 1..10 {
      any guest in guests { guest.room.value() == number }
    }
  }

  empty = vacancies(guests)
  match room {
    some(number) => if not empty.has(number) { fail IllegalMove.room_taken }
    none => if not empty.is_empty() { fail IllegalMove.room_needed }
  }
}

// Removes the guests who are in a lucky room, and returns them.
fn Game.remove_lucky(self, edit guests: List<Guest>, lucky: [List<LuckyNumber>]) -> List<Guest> {
  claim result == (old guests).filter(guest => @is_lucky(guest, lucky))
  claim guests == (old guests).filter(guest => not @is_lucky(guest, lucky))
  claim guests.size + result.size == old guests.size

  var staying = List<Guest>(), leaving = List<Guest>()
  for guest in guests {
    if @is_lucky(guest, lucky) { leaving.push(guest) } else { staying.push(guest) }
  }

  guests = staying
  leaving
}

fn Game.is_lucky(self, guest: Guest, lucky: [List<LuckyNumber>]) -> Bool {
  spec number = guest.room.value()
  spec is_owners = is_dealt(lucky, guest.seat, number)
  spec is_used = any other in @checked_out {
    other.seat == guest.seat and other.room.value() == number
  }

  claim result == (is_owners and not is_used and not @resigned.has(guest.seat))

  numbers = lucky.get(guest.seat) else return false
  guest.is_in_any(unused(numbers, guest.seat, @checked_out)) and not @resigned.has(guest.seat)
}

spec fn is_dealt(lucky: [List<LuckyNumber>], seat: Seat, number: Int) -> Bool {
  lucky.get(seat) is some(own) and any n in own { n == number }
}

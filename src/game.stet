// The rules of play. A Game has only what every player may see, so a turn is told the lucky
// numbers.
import server/store
import ../share/cards { Card }
import ../share/guests { are_apart, Guest, move_all, unused, vacancies }
import ../share/house_rules {
  CheckInRoom, checkouts_to_win, LuckyNumber, max_players, max_turns, min_players, Seat,
}
import ../share/rooms

pub type PlayerCount = Int where min_players <= it <= max_players

pub type Game {
  pub readonly player_count: PlayerCount,
  pub readonly current: Seat,
  pub readonly turn: Int = 1,
  pub readonly guests: List<Guest> = [],
  pub readonly checked_out: List<Guest> = [],  // Each has the room that they left from.
}
  // No two guests ever share a room.
  // allow(slow-guard): each turn adds one guest at most, so max_turns limits them.
  claim are_apart(@guests)

pub Game is store.Row

// `room` is for the new guest. It's none if the card leaves no room below ten empty.
pub data Move { card: Card, room: CheckInRoom? }

pub type IllegalMove = room_taken | room_needed

pub fn Game.new(player_count: PlayerCount, first: Seat) -> Game {
  Game { player_count, current: first }
}

pub fn Game.has_won(self, seat: Int) -> Bool {
  claim result == (@checked_out.count(guest => guest.seat == seat) >= 2)

  @checked_out.count(guest => guest.seat == seat) >= checkouts_to_win
}

pub fn Game.seats(self) -> List<Seat> { List.filled_by(@player_count, seat => Seat(seat)) }

pub fn Game.winners(self) -> List<Seat> { @seats().filter(seat => @has_won(seat)) }

pub fn Game.is_over(self) -> Bool {
  @checked_out.any(guest => @has_won(guest.seat)) or @turn > max_turns
}

// Plays the current player's turn, and returns the guests who checked out. `lucky` has each seat's
// numbers.
pub fn Game.play(edit self, move: Move, lucky: [List<LuckyNumber>]) -> List<Guest> {
  // Each guest goes where the card says. They check out if that's lucky, and otherwise stay there.
  claim if succeeds {
    every guest in old @guests {
      moved = guest.moved_by(move.card)
      if is_lucky(moved, lucky, old @checked_out) { result.has(moved) } else { @guests.has(moved) }
    }
  }

  // Nobody checks out from any other room, and nobody appears but the new guest.
  claim if succeeds {
    every guest in result { is_lucky(guest, lucky, old @checked_out) }
  }

  claim if succeeds { @checked_out == old @checked_out + result }
  claim if succeeds {
    @guests.size + result.size == old @guests.size + (if move.room is none { 0 } else { 1 })
  }

  claim if succeeds and move.room is some(number) {
    @guests.last() is some(guest) and guest.seat == old @current and guest.room.value() == number
  }

  moved = move_all(@guests, move.card)
  check_room(moved, move.room)
  leaving = moved.filter(guest => is_lucky(guest, lucky, @checked_out))
  var staying = moved.filter(guest => not is_lucky(guest, lucky, @checked_out))
  proof each_passes_or_not(moved, guest => is_lucky(guest, lucky, @checked_out))
  if move.room is some(number) {
    staying.push(Guest { arrived: @turn, seat: @current, room: rooms.numbered(number) })
  }

  @guests = staying
  @checked_out.extend(leaving)
  @end_turn()
  leaving
}

fn Game.end_turn(edit self) {
  @turn += 1
  @current = (@current + 1) % @player_count
}

// This isn't told the lucky numbers, so a refusal can't give one away.
fn check_room(guests: [Guest], room: CheckInRoom?) {
  claim succeeds == match room {
    some(number) => every guest in guests { guest.room.value() != number }
    none => every number in 1..10 {
      any guest in guests { guest.room.value() == number }
    }
  }

  empty = vacancies(guests)
  match room {
    some(number) => if not empty.has(number) { fail IllegalMove.room_taken }
    none => if not empty.is_empty() { fail IllegalMove.room_needed }
  }
}

fn is_lucky(guest: Guest, lucky: [List<LuckyNumber>], checked_out: [Guest]) -> Bool {
  spec number = guest.room.value()
  spec is_owners = lucky.get(guest.seat) is some(own) and (any n in own { n == number })
  spec is_used = any other in checked_out {
    other.seat == guest.seat and other.room.value() == number
  }

  claim result == (is_owners and not is_used)

  lucky.get(guest.seat) is some(own) and guest.is_in_any(unused(own, guest.seat, checked_out))
}

proof fn each_passes_or_not(guests: [Guest], passes: fn(Guest) -> Bool) {
  claim guests.count(passes) + guests.count(guest => not passes(guest)) == guests.size

  if guests.size > 0 { each_passes_or_not(guests[..guests.size - 1], passes) }
}

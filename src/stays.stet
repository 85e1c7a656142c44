// Follows one guest through a hotel's logbook, for as long as they could still reach a lucky room.
import ../share/cards { Card }
import ../share/guests { Guest, move_all }
import ../share/house_rules { LuckyNumber, Seat }
import ../share/rooms
import ./game { Game, Move }
import ./history { is_unused_number }

// No card brings a guest back from above this room, so only a few need following in any game.
pub const highest_return = 60

pub proof fn nobody_returns(card: Card, room: Int) {
  claim if room > highest_return { cards.destination(card, room) > highest_return }
}

// A guest of this seat's, in this room.
pub data Stay { seat: Seat, room: Int }

// Returns none if the card checks this guest out, or takes them too high to come back.
pub fn Stay.after(self, card: Card, leavers: [Guest]) -> Stay? {
  claim if result is some(stay) { stay.has_come_from(self, card, leavers) }

  room = try card.move(rooms.numbered(@room)).to_int()
  if room > highest_return or leavers.any(guest => guest.is_in(room)) { return none }
  Stay { seat: @seat, room }
}

pub spec fn Stay.is_real(self, game: Game) -> Bool {
  not game.resigned.has(@seat)
    and any guest in game.guests { guest.seat == @seat and guest.room.value() == @room }
}

pub spec fn Stay.has_come_from(self, was: Stay, card: Card, leavers: [Guest]) -> Bool {
  @seat == was.seat
    and @room == cards.destination(card, was.room)
    and every guest in leavers { guest.room.value() != @room }
}

// A real guest whom a card doesn't check out is still real, and isn't in an unused lucky room.
pub proof fn Stay.stays_on(
  self,
  was: Stay,
  before: Game,
  move: Move,
  leavers: [Guest],
  after: Game,
  lucky: [List<LuckyNumber>],
) {
  require before.after_playing(move, lucky) == after
    and after.checked_out == before.checked_out + leavers
  require was.is_real(before) and @has_come_from(was, move.card, leavers)
  claim @is_real(after) and not is_unused_number(after, lucky, @seat, @room)
}

// It's the new guest, or a real one whom the card moved and didn't check out.
pub spec fn Stay.is_left_by(self, before: Game, move: Move, leavers: [Guest]) -> Bool {
  (@seat == before.current and move.room is some(number) and @room == number) or any was: Stay {
    was.is_real(before) and @has_come_from(was, move.card, leavers)
  }
}

pub proof fn Stay.follows_play(
  self,
  before: Game,
  move: Move,
  leavers: [Guest],
  after: Game,
  lucky: [List<LuckyNumber>],
) {
  require before.after_playing(move, lucky) == after
    and after.checked_out == before.checked_out + leavers
    and not before.resigned.has(before.current)
  claim if @room <= highest_return { @is_real(after) == @is_left_by(before, move, leavers) }

  // No two guests share a room, so one who stays isn't in the room of one who leaves.
  moved = move_all(before.guests, move.card)
  proof guests.apart_by_number(moved)
  prove every guest in after.guests {
    (guest.seat == before.current and move.room is some(number) and guest.room.value() == number)
      or (moved.has(guest)
        and every leaver in leavers { leaver.room.value() != guest.room.value() })
  }

  prove every guest in before.guests {
    if cards.destination(move.card, guest.room.value()) <= highest_return {
      guest.room.to_int() is some(room)
        and room == guest.room.value()
        and (before.resigned.has(guest.seat) or Stay { seat: guest.seat, room }.is_real(before))
    }
  }
}

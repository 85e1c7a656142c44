// Follows one player's guests through a hotel's logbook. Notebooks and near misses both use this.
import ../share/cards { Card }
import ../share/guests { Guest, move_all }
import ../share/house_rules { LuckyNumber, Seat }
import ../share/rooms
import ./game { Game, Move }
import ./history { History, is_step, is_unused_number }
import ./logbook { Entry }

// No card brings a guest back from above this room, so only a few need following in any game.
const highest_return = 60

pub proof fn nobody_returns(card: Card, room: Int) {
  claim if room > highest_return { cards.destination(card, room) > highest_return }
}

// `occupied` has the rooms of this seat's guests who could still check out.
pub data Tracker { seat: Seat, occupied: List<Int> = [] }

pub fn Tracker.follow(edit self, entry: Entry) {
  claim @comes_after(old self, entry)

  match entry.event {
    :skipped => {}
    :resigned => if entry.seat == @seat { @occupied.clear() }
    :played(card, new_room, leavers) => {
      move_in_place(edit @occupied, card)
      @occupied.retain(room => room <= highest_return and not leavers.any(it => it.is_in(room)))
      if entry.seat == @seat and new_room is some(number) { @occupied.push(number) }
    }
  }
}

fn move_in_place(edit occupied: List<Int>, card: Card) {
  claim occupied == (old occupied).map(was => cards.destination(card, was))

  for edit room in occupied {
    room = card.move(rooms.numbered(room)).to_int() else panic("only low rooms are followed")
  }
}

// ## What it means for a Tracker to be right

// It's right after that many entries, in any game that they tell of. It can only know of every
// guest if the hotel began empty.
pub spec fn Tracker.has_followed(self, entries: [Entry], done: Int) -> Bool {
  every history: History {
    if history.is_told_by(entries) {
      @is_sound(history.games[done], history.lucky)
        and if history.games[0].guests.is_empty() { @is_complete(history.games[done]) }
    }
  }
}

// Each of its rooms has a guest of that seat's, and so isn't one of their unused lucky numbers.
pub spec fn Tracker.is_sound(self, game: Game, lucky: [List<LuckyNumber>]) -> Bool {
  every room in @occupied {
    has_guest(game, @seat, room) and not is_unused_number(game, lucky, @seat, room)
  }
}

// It has the room of each guest of that seat's who could still check out.
pub spec fn Tracker.is_complete(self, game: Game) -> Bool {
  every room: Int {
    if room <= highest_return and has_guest(game, @seat, room) { @occupied.has(room) }
  }
}

spec fn has_guest(game: Game, seat: Seat, room: Int) -> Bool {
  not game.resigned.has(seat)
    and any guest in game.guests { guest.seat == seat and guest.room.value() == room }
}

// ## Why it stays right

// A loop over the logbook uses this after each `follow`.
pub proof fn Tracker.keeps_up(self, earlier: Tracker, entries: [Entry], done: Int) {
  require 0 <= done < entries.size and @comes_after(earlier, entries[done])
  require earlier.has_followed(entries, done)
  claim @has_followed(entries, done + 1)

  prove every history: History {
    if history.is_told_by(entries) {
      @is_sound(history.games[done + 1], history.lucky)
        and if history.games[0].guests.is_empty() { @is_complete(history.games[done + 1]) }
    }
  } by {
    if history.is_told_by(entries) {
      @one_step(earlier, entries[done], history.games[done], history.games[done + 1], history.lucky)
    }
  }
}

// What `follow` does.
pub spec fn Tracker.comes_after(self, earlier: Tracker, entry: Entry) -> Bool {
  @seat == earlier.seat and match entry.event {
    :skipped => self == earlier
    :resigned => if entry.seat == @seat { @occupied.is_empty() } else { self == earlier }
    :played(card, new_room, leavers) => every room: Int {
      @occupied.has(room)
        == ((entry.seat == @seat and new_room is some(number) and room == number)
          or (room <= highest_return
            and any was in earlier.occupied { stays_in(room, was, card, leavers) }))
    }
  }
}

// The card takes the guest in `was` to this room, and they don't check out of it.
spec fn stays_in(room: Int, was: Int, card: Card, leavers: [Guest]) -> Bool {
  room == cards.destination(card, was) and every guest in leavers { guest.room.value() != room }
}

proof fn Tracker.one_step(
  self,
  earlier: Tracker,
  entry: Entry,
  before: Game,
  after: Game,
  lucky: [List<LuckyNumber>],
) {
  require @comes_after(earlier, entry) and is_step(before, entry, after, lucky)
  claim if earlier.is_sound(before, lucky) { @is_sound(after, lucky) }
  claim if earlier.is_complete(before) { @is_complete(after) }

  if entry.event is :played(card, new_room, leavers) {
    move = Move { card, room: new_room }
    prove every room: Int {
      if room <= highest_return {
        has_guest(after, @seat, room) == is_left_in(room, @seat, before, move, leavers)
          and if has_guest(after, @seat, room) { not is_unused_number(after, lucky, @seat, room) }
      }
    } by {
      turn_leaves_guests(room, @seat, before, move, leavers, after, lucky)
    }
  }
}

// It's the room of that seat's new guest, or of one whom the card moved and didn't check out.
spec fn is_left_in(room: Int, seat: Seat, before: Game, move: Move, leavers: [Guest]) -> Bool {
  (seat == before.current and move.room is some(number) and room == number) or any was: Int {
    has_guest(before, seat, was) and stays_in(room, was, move.card, leavers)
  }
}

proof fn turn_leaves_guests(
  room: Int,
  seat: Seat,
  before: Game,
  move: Move,
  leavers: [Guest],
  after: Game,
  lucky: [List<LuckyNumber>],
) {
  require before.after_playing(move, lucky) == after
    and after.checked_out == before.checked_out + leavers
    and not before.resigned.has(before.current)
  claim if room <= highest_return {
    has_guest(after, seat, room) == is_left_in(room, seat, before, move, leavers)
  }

  claim if is_left_in(room, seat, before, move, leavers) {
    not is_unused_number(after, lucky, seat, room)
  }

  // No two guests share a room, so one who stays isn't in the room of one who leaves.
  moved = move_all(before.guests, move.card)
  proof guests.apart_by_number(moved)
  prove every guest in after.guests {
    (guest.seat == before.current and move.room is some(number) and guest.room.value() == number)
      or (moved.has(guest)
        and every leaver in leavers { leaver.room.value() != guest.room.value() })
  }

  prove every guest in before.guests {
    if cards.destination(move.card, guest.room.value()) <= highest_return {
      guest.room.to_int() is some(was)
        and was == guest.room.value()
        and (before.resigned.has(guest.seat) or has_guest(before, guest.seat, was))
    }
  }
}

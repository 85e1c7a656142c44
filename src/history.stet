// What it means for a logbook to tell of a game, for the claims about notebooks and near misses.
import ../share/house_rules { LuckyNumber, Seat }
import ./game { Game, Move }
import ./logbook { Entry }

// Any lucky numbers, and a game as it was at the deal and after each entry of its logbook.
pub data History { lucky: List<List<LuckyNumber>>, games: List<Game> }

pub spec fn History.is_told_by(self, entries: [Entry]) -> Bool {
  @games.size == entries.size + 1
    and every i in 0..entries.size { is_step(@games[i], entries[i], @games[i + 1], @lucky) }
}

// What a turn, a skip or a resignation does to the guests, and to who is playing.
pub spec fn is_step(before: Game, entry: Entry, after: Game, lucky: [List<LuckyNumber>]) -> Bool {
  is_still = after.guests == before.guests and after.checked_out == before.checked_out
  match entry.event {
    :played(card, room, leavers) => entry.seat == before.current
      and not before.resigned.has(entry.seat)
      and before.after_playing(Move { card, room }, lucky) == after
      and after.checked_out == before.checked_out + leavers
    :skipped => is_still and after.resigned == before.resigned
    :resigned => is_still and after.resigned == before.resigned + [entry.seat]
  }
}

pub spec fn is_used(game: Game, seat: Seat, room: Int) -> Bool {
  any guest in game.checked_out { guest.seat == seat and guest.room.value() == room }
}

pub spec fn is_unused_number(
  game: Game,
  lucky: [List<LuckyNumber>],
  seat: Seat,
  room: Int,
) -> Bool {
  lucky.get(seat) is some(own)
    and (any number in own { number == room })
    and not is_used(game, seat, room)
}

// What it means for a list of near misses to be true, for claims to use. This looks at the game as
// it was after each turn, and doesn't follow guests as the code does.
import ../share/house_rules { LuckyNumber, Seat }
import ./game { Game }
import ./history { History, is_unused_number }
import ./logbook { Entry }
import ./near_misses { NearMiss }

// The entries tell of the whole game from its deal, which gave this seat these numbers.
pub spec fn is_whole_game(
  history: History,
  entries: [Entry],
  seat: Seat,
  own: [LuckyNumber],
) -> Bool {
  history.is_told_by(entries)
    and history.games[0].guests.is_empty()
    and history.games[0].checked_out.is_empty()
    and history.lucky.get(seat) is some(dealt)
    and dealt == own
    and every i in 0..entries.size { entries[i].number == i + 1 }
}

// Its entry is a card, and it's true of the game that the card left.
pub spec fn really_happened(
  miss: NearMiss,
  seat: Seat,
  history: History,
  entries: [Entry],
) -> Bool {
  1 <= miss.entry <= entries.size
    and entries[miss.entry - 1].event is :played(_, _, _)
    and is_true_of(miss, seat, history.games[miss.entry], history.lucky)
}

// The player hasn't resigned and has a guest in its room, and it names just their unused numbers
// next door, of which there's at least one.
pub spec fn is_true_of(miss: NearMiss, seat: Seat, game: Game, lucky: [List<LuckyNumber>]) -> Bool {
  (below, above) = (miss.room - 1, miss.room + 1)
  not game.resigned.has(seat)
    and (any guest in game.guests { guest.seat == seat and guest.room.value() == miss.room })
    and match (
      is_unused_number(game, lucky, seat, below),
      is_unused_number(game, lucky, seat, above),
    ) {
      (true, true) => miss.next_to == [below, above]
      (true, false) => miss.next_to == [below]
      (false, true) => miss.next_to == [above]
      (false, false) => false
    }
}

// They go by entry and then by room, and no two have the same of both.
pub spec fn are_in_order(misses: [NearMiss]) -> Bool {
  every j in 0..misses.size {
    every i in 0..j {
      misses[i].entry < misses[j].entry
        or (misses[i].entry == misses[j].entry and misses[i].room < misses[j].room)
    }
  }
}

// Works out the notebooks by following the guests through a hotel's logbook. Nothing more is saved
// for them, so they cover any game, and no hand is read.
import ../share/guests { Guest, unused }
import ../share/house_rules { LuckyNumber, Seat }
import ../share/notebook { all_lucky_numbers, Notebook }
import ./game { Game }
import ./history { History, is_unused_number }
import ./logbook { Entry }
import ./notebook_spec { never_mislead }
import ./tracker { Tracker }

// Returns one for each seat, in order. `entries` is the game's whole logbook, oldest first.
pub fn of_game(game: Game, entries: [Entry]) -> List<Notebook> {
  claim every history: History {
    if history.is_told_by(entries) and history.games[entries.size] == game {
      never_mislead(result, game, history.lucky)
    }
  }

  List.filled_by(game.player_count, seat => {
    notebook_of(Seat(seat), game.checked_out, rooms_visited(Seat(seat), entries))
  })
}

// The rooms that could be lucky in which a card left a guest of this seat's, until any resignation.
fn rooms_visited(seat: Seat, entries: [Entry]) -> Set<LuckyNumber> {
  claim are_unlucky(result, seat, entries, entries.size)

  var tracker = Tracker { seat }, visited = Set<LuckyNumber>()
  for done, entry in entries {
    invariant are_unlucky(visited, seat, entries, done)

    spec earlier = tracker
    tracker.follow(entry)
    proof tracker.keeps_up(earlier, entries, done)

    if entry.event is not :played(_, _, _) { continue }
    for room in tracker.occupied {
      if LuckyNumber.of(room) is some(number) { visited.add(number) }
    }
  }

  visited
}

fn notebook_of(seat: Seat, checked_out: [Guest], visited: Set<LuckyNumber>) -> Notebook {
  claim result.seat == seat
  claim every room: LuckyNumber {
    was_used = any guest in checked_out { guest.seat == seat and guest.room.value() == room }
    result.used.has(room) == was_used
      and result.possible.has(room) == (not was_used and not visited.has(room))
  }

  numbers = all_lucky_numbers()
  left = unused(numbers, seat, checked_out)
  Notebook {
    seat,
    used: numbers.filter(number => not left.has(number)),
    possible: left.filter(room => not visited.has(room)),
  }
}

// After that many entries, none of these rooms is an unused lucky number of this seat's.
spec fn are_unlucky(visited: Set<LuckyNumber>, seat: Seat, entries: [Entry], done: Int) -> Bool {
  every history: History {
    if history.is_told_by(entries) {
      every room in visited {
        not is_unused_number(history.games[done], history.lucky, seat, room)
      }
    }
  }
}

// Works out a player's near misses from a hotel's logbook, so nothing is saved for them and they
// cover any game. They name unused lucky numbers, and are for that player's eyes only.
import ../share/guests { Guest, unused }
import ../share/house_rules { highest_lucky, lowest_lucky, LuckyNumber, Seat }
import ./game { Game }
import ./history { History }
import ./logbook { Entry }
import ./near_miss_spec { are_in_order, is_true_of, is_whole_game, really_happened }
import ./tracker { Tracker }

// The card in the logbook entry with this number left a guest in `room`. `next_to` has the unused
// lucky numbers on either side of it, lowest first.
pub data NearMiss { entry: Int, room: Int, next_to: List<Int> }

// `entries` is the game's whole logbook, oldest first. The result is in that order, and then by
// room.
pub fn of_player(seat: Seat, lucky: [LuckyNumber], entries: [Entry]) -> List<NearMiss> {
  claim every history: History {
    if is_whole_game(history, entries, seat, lucky) {
      are_in_order(result) and every miss: NearMiss {
        result.has(miss) == really_happened(miss, seat, history, entries)
      }
    }
  }

  var found = List<NearMiss>(), tracker = Tracker { seat }, checked_out = List<Guest>()
  for done, entry in entries {
    invariant are_right_so_far(found, checked_out, seat, lucky, entries, done)

    spec earlier = tracker
    tracker.follow(entry)
    proof tracker.keeps_up(earlier, entries, done)

    if entry.event is :played(_, _, leavers) {
      checked_out.extend(leavers)
      found += after_card(entry.number, tracker, checked_out, lucky)
    }
  }

  found
}

// The near misses of the guests where that entry's card has left them.
fn after_card(
  entry: Int,
  tracker: Tracker,
  checked_out: [Guest],
  lucky: [LuckyNumber],
) -> List<NearMiss> {
  claim are_in_order(result)
  claim every game: Game {
    every dealt: List<List<LuckyNumber>> {
      if agrees_with(game, dealt, tracker, checked_out)
          and dealt.get(tracker.seat) is some(own)
          and own == lucky {
        every miss: NearMiss {
          result.has(miss) == (miss.entry == entry and is_true_of(miss, tracker.seat, game, dealt))
        }
      }
    }
  }

  left = unused(lucky, tracker.seat, checked_out)
  var found = List<NearMiss>()
  for room in lowest_lucky - 1..=highest_lucky + 1 {
    invariant are_in_order(found) and every miss: NearMiss {
      found.has(miss)
        == (miss.entry == entry
          and miss.room < room
          and tracker.occupied.has(miss.room)
          and names_its_neighbors(miss, left))
    }

    if not tracker.occupied.has(room) { continue }
    next_to = [room - 1, room + 1].filter(side => left.any(number => number == side))
    if not next_to.is_empty() { found.push(NearMiss { entry, room, next_to }) }
  }

  found
}

// ## Why the near misses are just those that happened

// These are the near misses and the checkouts of that many entries.
spec fn are_right_so_far(
  found: [NearMiss],
  checked_out: [Guest],
  seat: Seat,
  lucky: [LuckyNumber],
  entries: [Entry],
  done: Int,
) -> Bool {
  every history: History {
    if is_whole_game(history, entries, seat, lucky) {
      checked_out == history.games[done].checked_out
        and are_in_order(found)
        and every miss: NearMiss {
          found.has(miss) == (miss.entry <= done and really_happened(miss, seat, history, entries))
        }
    }
  }
}

spec fn agrees_with(
  game: Game,
  dealt: [List<LuckyNumber>],
  tracker: Tracker,
  checked_out: [Guest],
) -> Bool {
  checked_out == game.checked_out and tracker.is_sound(game, dealt) and tracker.is_complete(game)
}

spec fn names_its_neighbors(miss: NearMiss, left: [LuckyNumber]) -> Bool {
  (below, above) = (miss.room - 1, miss.room + 1)
  match (left.any(n => n == below), left.any(n => n == above)) {
    (true, true) => miss.next_to == [below, above]
    (true, false) => miss.next_to == [below]
    (false, true) => miss.next_to == [above]
    (false, false) => false
  }
}

// Works out a player's near misses from a hotel's logbook, so nothing is saved for them and they
// cover any game. They name unused lucky numbers, and are for that player's eyes only.
import ../share/guests { Guest, unused }
import ../share/house_rules { highest_lucky, lowest_lucky, LuckyNumber, Seat }
import ./game { Game, Move }
import ./history { History, is_step }
import ./logbook { Entry }
import ./near_miss_spec { are_in_order, is_true_of, is_whole_game, really_happened }
import ./stays { highest_return, Stay }

// The card in the logbook entry with this number left a guest in `room`. `next_to` has the unused
// lucky numbers on either side of it, lowest first.
pub data NearMiss { entry: Int, room: Int, next_to: List<Int> }

// `entries` is the game's whole logbook, oldest first. The result is in that order, and then by
// room.
pub fn of_player(seat: Seat, lucky: [LuckyNumber], entries: [Entry]) -> List<NearMiss> {
  claim every history: History {
    if is_whole_game(history, entries, seat, lucky) {
      are_in_order(result) and every miss: NearMiss {
        result.has(miss) == really_happened(miss, seat, history, entries)
      }
    }
  }

  var found = List<NearMiss>(), watch = Watch { seat }
  for done, entry in entries {
    invariant every history: History {
      if is_whole_game(history, entries, seat, lucky) {
        watch.agrees_with(history.games[done]) and are_in_order(found) and every miss: NearMiss {
          found.has(miss) == (miss.entry <= done and really_happened(miss, seat, history, entries))
        }
      }
    }

    spec earlier = watch
    watch.follow(entry)
    prove every history: History {
      if is_whole_game(history, entries, seat, lucky) { watch.agrees_with(history.games[done + 1]) }
    } by {
      if is_whole_game(history, entries, seat, lucky) {
        watch.keeps_up(earlier, entry, history.games[done], history.games[done + 1], history.lucky)
      }
    }

    if entry.event is :played(_, _, _) { found += watch.near_misses(entry.number, lucky) }
  }

  found
}

type Watch {
  seat: Seat,
  followed: List<Stay> = [],  // This seat's guests who could still check out.
  checked_out: List<Guest> = [],
}

fn Watch.follow(edit self, entry: Entry) {
  claim @comes_after(old self, entry)

  match entry.event {
    :skipped => {}
    :resigned => if entry.seat == @seat { @followed.clear() }
    :played(card, room, leavers) => {
      @followed = @followed.filter_map(stay => stay.after(card, leavers))
      @checked_out.extend(leavers)
      if entry.seat == @seat and room is some(number) {
        @followed.push(Stay { seat: @seat, room: number })
      }
    }
  }
}

fn Watch.near_misses(self, entry: Int, lucky: [LuckyNumber]) -> List<NearMiss> {
  claim are_in_order(result)
  claim every game: Game {
    every dealt: List<List<LuckyNumber>> {
      if @agrees_with(game) and dealt.get(@seat) is some(own) and own == lucky {
        every miss: NearMiss {
          result.has(miss) == (miss.entry == entry and is_true_of(miss, @seat, game, dealt))
        }
      }
    }
  }

  left = unused(lucky, @seat, @checked_out)
  var found = List<NearMiss>()
  for room in lowest_lucky - 1..=highest_lucky + 1 {
    invariant are_in_order(found) and every miss: NearMiss {
      found.has(miss)
        == (miss.entry == entry
          and miss.room < room
          and @followed.has(Stay { seat: @seat, room: miss.room })
          and names_its_neighbors(miss, left))
    }

    if not @followed.has(Stay { seat: @seat, room }) { continue }
    next_to = [room - 1, room + 1].filter(side => left.any(number => number == side))
    if not next_to.is_empty() { found.push(NearMiss { entry, room, next_to }) }
  }

  found
}

// ## Why the near misses are just those that happened

// It has the game's checkouts, and just the guests of its seat's who could still check out.
spec fn Watch.agrees_with(self, game: Game) -> Bool {
  @checked_out == game.checked_out and every stay: Stay {
    @followed.has(stay)
      == (stay.seat == @seat and stay.room <= highest_return and stay.is_real(game))
  }
}

spec fn Watch.comes_after(self, earlier: Watch, entry: Entry) -> Bool {
  @seat == earlier.seat and match entry.event {
    :skipped => self == earlier
    :resigned => self
      == if entry.seat == @seat { Watch { ..earlier, followed: [] } } else { earlier }
    :played(card, room, leavers) => @checked_out == earlier.checked_out + leavers
      and every stay: Stay {
        is_new = entry.seat == @seat
          and stay.seat == @seat
          and room is some(number)
          and stay.room == number
        @followed.has(stay)
          == (is_new
            or (stay.room <= highest_return
              and any was in earlier.followed { stay.has_come_from(was, card, leavers) }))
      }
  }
}

proof fn Watch.keeps_up(
  self,
  earlier: Watch,
  entry: Entry,
  before: Game,
  after: Game,
  lucky: [List<LuckyNumber>],
) {
  require @comes_after(earlier, entry) and is_step(before, entry, after, lucky)
  require earlier.agrees_with(before)
  claim @agrees_with(after)

  if entry.event is :played(card, room, leavers) {
    prove every stay: Stay {
      if stay.room <= highest_return {
        stay.is_real(after) == stay.is_left_by(before, Move { card, room }, leavers)
      }
    } by {
      stay.follows_play(before, Move { card, room }, leavers, after, lucky)
    }
  }
}

spec fn names_its_neighbors(miss: NearMiss, left: [LuckyNumber]) -> Bool {
  (below, above) = (miss.room - 1, miss.room + 1)
  match (left.any(n => n == below), left.any(n => n == above)) {
    (true, true) => miss.next_to == [below, above]
    (true, false) => miss.next_to == [below]
    (false, true) => miss.next_to == [above]
    (false, false) => false
  }
}

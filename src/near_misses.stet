// Works out a player's near misses from a hotel's logbook, so nothing is saved for them and they
// cover any game. They name unused lucky numbers, and are for that player's eyes only.
import ../share/guests { Guest, unused }
import ../share/house_rules { highest_lucky, lowest_lucky, LuckyNumber, Seat }
import ./logbook { Entry }
import ./stays { Stay }

// The card in the logbook entry with this number left a guest in `room`. `next_to` has the unused
// lucky numbers on either side of it, lowest first.
pub data NearMiss { entry: Int, room: Int, next_to: List<LuckyNumber> }

// `entries` is the game's whole logbook, oldest first. The result is in that order, and then by
// room.
pub fn of_player(seat: Seat, lucky: [LuckyNumber], entries: [Entry]) -> List<NearMiss> {
  var found = List<NearMiss>(), watch = Watch { seat }
  for entry in entries {
    watch.follow(entry)
    if entry.event is :played(_, _, _) { found += watch.near_misses(entry.number, lucky) }
  }

  found
}

type Watch {
  seat: Seat,
  followed: List<Stay> = [],  // This seat's guests who could still check out.
  checked_out: List<Guest> = [],
}

fn Watch.follow(edit self, entry: Entry) {
  match entry.event {
    :skipped => {}
    :resigned => if entry.seat == @seat { @followed.clear() }
    :played(card, room, leavers) => {
      @followed = @followed.filter_map(stay => stay.after(card, leavers))
      @checked_out.extend(leavers)
      if entry.seat == @seat and room is some(number) {
        @followed.push(Stay { seat: @seat, room: number })
      }
    }
  }
}

fn Watch.near_misses(self, entry: Int, lucky: [LuckyNumber]) -> List<NearMiss> {
  left = unused(lucky, @seat, @checked_out)
  var found = List<NearMiss>()
  for room in lowest_lucky - 1..=highest_lucky + 1 {
    if not @followed.has(Stay { seat: @seat, room }) { continue }
    next_to = left.filter(number => number == room - 1 or number == room + 1).sorted()
    if not next_to.is_empty() { found.push(NearMiss { entry, room, next_to }) }
  }

  found
}

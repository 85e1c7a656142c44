// Works out the notebooks by following the guests through a hotel's logbook. Nothing more is saved
// for them, so they cover any game, and no hand is read.
import ../share/cards { Card }
import ../share/guests { Guest, unused }
import ../share/house_rules { LuckyNumber, Seat }
import ../share/notebook { all_lucky_numbers, Notebook }
import ../share/rooms
import ./game { Game }
import ./logbook { Entry }

// Returns one for each seat, in order. `entries` is the game's whole logbook, oldest first.
pub fn of_game(game: Game, entries: [Entry]) -> List<Notebook> {
  var watch = Watch {}
  for entry in entries { watch.follow(entry) }
  List.filled_by(game.player_count, seat => watch.notebook(Seat(seat), game.checked_out))
}

// No card brings a guest back from above this room, so only a few need following in any game.
const highest_return = 60

// A guest of this seat's, in this room.
data Stay { seat: Seat, room: Int }

type Watch {
  followed: List<Stay> = [],   // The guests who could still check out.
  unlucky: Set<Stay> = Set(),  // Everywhere that a card has left one of them.
}

fn Watch.follow(edit self, entry: Entry) {
  match entry.event {
    :skipped => {}
    :resigned => @followed.retain(stay => stay.seat != entry.seat)
    :played(card, room, leavers) => {
      @followed = @followed.filter_map(stay => stay.after(card, leavers))
      for stay in @followed { @unlucky.add(stay) }
      if room is some(number) { @followed.push(Stay { seat: entry.seat, room: number }) }
    }
  }
}

// Returns none if the card checks this guest out, or takes them too high to come back.
fn Stay.after(self, card: Card, leavers: [Guest]) -> Stay? {
  room = try card.move(rooms.numbered(@room)).to_int()
  if room > highest_return or leavers.any(guest => guest.is_in(room)) { return none }
  Stay { seat: @seat, room }
}

fn Watch.notebook(self, seat: Seat, checked_out: [Guest]) -> Notebook {
  numbers = all_lucky_numbers()
  left = unused(numbers, seat, checked_out)
  Notebook {
    seat,
    used: numbers.filter(number => not left.has(number)),
    possible: left.filter(room => not @unlucky.has(Stay { seat, room })),
  }
}

// Opening a hotel, and finding one's own.
import calls
import server/backend { After, Tx, User }
import ../share/codes
import ../share/house_rules { Pace }
import ./access
import ./account
import ./hotel { Hotel, HotelName, Player }
import ./state { State }

pub data Listing { key code: Text, name: Text, players: List<Text> }

// The hotels in which the user has a seat, newest first.
export query mine(user: User, db: State) -> List<Listing> {
  access.hotels_of(db, user.id).map(((code, hotel)) => Listing {
    code,
    name: hotel.name,
    players: hotel.players.map(player => player.name),
  })
}

// Returns the new hotel's code. A transaction can't draw random numbers, so that comes first.
export mutation open(_user: User, name: HotelName, pace: Pace) -> After<Opening, Text> {
  After(Opening { code: codes.from_bytes(Random.bytes(codes.length)), name, pace })
}

data Opening { code: Text, name: HotelName, pace: Pace }

Opening is backend.Change {
  fn save(self, _user: User, edit db: State, edit tx: Tx) -> Text {
    if db.hotels.has(@code) { fail calls.invalid("That didn't work. Please try again.") }
    host = Player { id: tx.user_id, name: account.name_of(db, tx.user_id) }
    db.hotels.insert(@code, Hotel {
      name: @name,
      host_id: tx.user_id,
      pace: @pace,
      changed: tx.now,
      players: [host],
    })

    @code
  }
}

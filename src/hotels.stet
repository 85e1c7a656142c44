// Opening a hotel, and finding one's own.
import calls
import server/backend { After, Tx, User }
import ../share/codes
import ../share/house_rules { Pace }
import ../share/names { Name }
import ./access
import ./account
import ./hotel { Hotel, HotelName, Player }
import ./state { State }

pub type Standing =
  | in_lobby
  | my_turn
  | waiting_for(name: Name)
  | resigned
  | over(has_won: Bool, other_winners: List<Name>)

pub data Listing { key code: Text, name: Name, players: List<Name>, standing: Standing }
pub data Listings { current: List<Listing>, past: List<Listing> }

export query mine(user: User, db: State) -> Listings {
  current = access.current_hotels(db, user.id).map(((code, hotel)) => listing(code, hotel, user.id))
  past = access.past_hotels(db, user.id).map(((code, hotel)) => listing(code, hotel, user.id))
  Listings { current: current.sorted_by(it => it.standing is not :my_turn), past }
}

fn listing(code: Str, hotel: Hotel, user_id: Str) -> Listing {
  players = hotel.players.map(player => Name(player.name))
  Listing { code, name: Name(hotel.name), players, standing: standing(hotel, user_id) }
}

fn standing(hotel: Hotel, user_id: Str) -> Standing {
  game = hotel.game else return :in_lobby
  own_seat = hotel.seat_of(user_id) else panic("only a player's own hotels are listed")
  if game.is_over() {
    others = game.winners().filter(seat => seat != own_seat)
    return :over(game.has_won(own_seat), others.map(seat => Name(hotel.players[seat].name)))
  }

  if game.resigned.has(own_seat) { return :resigned }
  if game.current == own_seat { return :my_turn }
  :waiting_for(Name(hotel.players[game.current].name))
}

// Returns the new hotel's code. A transaction can't draw random numbers, so that comes first.
export mutation open(_user: User, name: HotelName, pace: Pace) -> After<Opening, Text> {
  After(Opening { code: random_code(), name, pace })
}

data Opening { code: Text, name: HotelName, pace: Pace }

Opening is backend.Change {
  fn save(self, _user: User, edit db: State, edit tx: Tx) -> Text {
    add(edit db, tx, @code, @name, @pace, robots: [])
    @code
  }
}

pub fn random_code() -> Text { codes.from_bytes(Random.bytes(codes.length)) }

// Opens a hotel whose host is the user.
pub fn add(edit db: State, tx: Tx, code: Str, name: HotelName, pace: Pace, robots: [Player]) {
  if db.hotels.has(code) { fail calls.invalid("That didn't work. Please try again.") }
  players = [access.new_player(db, tx.user_id, tx.now)] + robots
  db.hotels.insert(code, Hotel { name, host_id: tx.user_id, pace, players, stage_began: tx.now })
}

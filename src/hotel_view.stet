// What one person is shown of a hotel.
import server/backend { User }
import ../share/house_rules { Pace, Seat }
import ./access
import ./hotel { Hotel }
import ./state { State }

pub data PlayerView { key id: Text, seat: Seat, name: Text, is_host: Bool }

// `my_seat` is none for someone who only has the code.
pub data HotelView {
  code: Text,
  name: Text,
  pace: Pace,
  players: List<PlayerView>,
  my_seat: Seat?,
  is_hosting: Bool,
}

export query get(user: User, db: State, code: Text) -> HotelView {
  hotel = access.invitation(db, code)
  HotelView {
    code,
    name: hotel.name,
    pace: hotel.pace,
    players: players_of(hotel),
    my_seat: hotel.seat_of(user.id),
    is_hosting: hotel.host_id == user.id,
  }
}

fn players_of(hotel: Hotel) -> List<PlayerView> {
  var players = List<PlayerView>()
  for seat, player in hotel.players {
    is_host = player.id == hotel.host_id
    players.push(PlayerView { id: player.id, seat, name: player.name, is_host })
  }

  players
}

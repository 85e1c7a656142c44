// Taking a seat and giving it up, before the deal.
import calls
import server/backend { Tx, User }
import ../share/house_rules { max_players }
import ../share/refusals
import ./access
import ./account
import ./hotel { Hotel, Player }
import ./state { State }

export mutation join(_user: User, edit db: State, edit tx: Tx, code: Text) {
  take_seat(edit db, tx, code)
}

pub fn take_seat(edit db: State, tx: Tx, code: Str) {
  var hotel = access.invitation(db, code)
  if hotel.has_player(tx.user_id) { return }
  access.check_not_removed(hotel, tx.user_id)
  add_player(edit hotel, access.new_player(db, tx.user_id, tx.now))
  db.hotels.put(code, hotel)
}

const robot_names: List<Text> = ["Cantor", "Noether", "Gödel", "Germain", "Zeno", "Hypatia"]

export mutation add_robot(_user: User, edit db: State, edit tx: Tx, code: Text) {
  var hotel = access.as_host(db, tx.user_id, code)
  robots = robot_names.map(name => Player { id: "robot:{name}", name, is_robot: true })
  robot = robots.first_where(it => not hotel.has_player(it.id))
    else panic("there are more robots than seats for them")
  add_player(edit hotel, robot)
  db.hotels.put(code, hotel)
}

export mutation leave(_user: User, edit db: State, edit tx: Tx, code: Text) {
  var hotel = access.as_player(db, tx.user_id, code).hotel
  remove_player(edit hotel, tx.user_id)
  db.hotels.put(code, hotel)
}

// A person stays out afterwards, unless they had already given up their seat.
export mutation remove(_user: User, edit db: State, edit tx: Tx, code: Text, player_id: Text) {
  var hotel = access.as_host(db, tx.user_id, code)
  is_seated_person = hotel.players.any(player => player.id == player_id and not player.is_robot)
  remove_player(edit hotel, player_id)
  if is_seated_person { hotel.removed.push(player_id) }
  db.hotels.put(code, hotel)
}

export mutation let_back_in(_user: User, edit db: State, edit tx: Tx, code: Text, person_id: Text) {
  // It lets just that person back in, and seats nobody.
  claim if succeeds {
    (old db).hotels.row(code) is some(was)
      and db.hotels.row(code) is some(hotel)
      and hotel.players == was.players
      and every id: Text {
        hotel.removed.has(id) == (was.removed.has(id) and id != person_id)
      }
  }

  var hotel = access.as_host(db, tx.user_id, code)
  check_not_dealt(hotel)
  hotel.removed.retain(id => id != person_id)
  db.hotels.put(code, hotel)
}

export mutation close(_user: User, edit db: State, edit tx: Tx, code: Text) {
  check_not_dealt(access.as_host(db, tx.user_id, code))
  db.hotels.remove(code)
}

fn add_player(edit hotel: Hotel, player: Player) {
  check_not_dealt(hotel)
  if hotel.players.size >= max_players { fail calls.invalid(refusals.full) }
  hotel.players.push(player)
}

fn remove_player(edit hotel: Hotel, id: Str) {
  check_not_dealt(hotel)
  if id == hotel.host_id {
    fail calls.invalid("The host can't leave, but can close the hotel.")
  }

  hotel.players.retain(player => player.id != id)
}

pub fn check_not_dealt(hotel: Hotel) {
  if hotel.game is not none { fail calls.invalid(refusals.already_dealt) }
}

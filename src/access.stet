// Who may see and do what. Queries and mutations get their rows from these functions, and don't
// test the user themselves.
import calls
import server/private_rows
import ../share/house_rules { Seat }
import ../share/refusals
import ./account
import ./game { Game }
import ./hand { Hand }
import ./hotel { Hotel, Player }
import ./state { max_hotels_a_day, State }

const max_current_hotels = 20
const past_hotels_shown = 20

// The hotels in which the user is waiting or playing, with their codes, latest first.
pub fn current_hotels(db: State, user_id: Str) -> List<(Text, Hotel)> {
  found = db.hotels.all_with_key(it => it.current, user_id).to_list()
  found.sorted_by(((_, hotel)) => hotel.stage_began).reversed()
}

pub fn past_hotels(db: State, user_id: Str) -> List<(Text, Hotel)> {
  db.hotels.all_by(it => it.past).under(user_id).reversed().limit(past_hotels_shown).to_list()
}

// For someone who is about to take a seat, as a host or a friend.
pub fn new_player(db: State, user_id: Str, now: Moment) -> Player {
  if db.hotels.count_by(it => it.current, user_id) >= max_current_hotels {
    fail calls.invalid("You're in {max_current_hotels} hotels already. Finish or leave one first.")
  }

  if db.hotels_today(user_id, now) >= max_hotels_a_day {
    fail calls.invalid("You've been in {max_hotels_a_day} hotels in a day. Come back tomorrow.")
  }

  Player { id: user_id, name: account.name_of(db, user_id) }
}

// Whoever has a hotel's code has been invited. They may see who is there, and ask for a seat.
pub fn invitation(db: State, code: Str) -> Hotel {
  db.hotels.get(code) else fail calls.not_found("No hotel has that code. It may have been closed.")
}

pub fn check_not_removed(hotel: Hotel, user_id: Str) {
  if hotel.removed.has(user_id) { fail calls.forbidden(refusals.removed) }
}

// The ids of the people who are kept out. Only the host is told, and only until the deal.
pub fn removed_seen_by(hotel: Hotel, user_id: Str) -> List<Text> {
  if hotel.host_id == user_id and hotel.game is none { hotel.removed } else { [] }
}

pub data Seated { hotel: Hotel, seat: Seat }

pub fn as_player(db: State, user_id: Str, code: Str) -> Seated {
  hotel = invitation(db, code)
  seat = hotel.seat_of(user_id) else fail calls.forbidden("You don't have a seat in this hotel.")
  Seated { hotel, seat }
}

pub fn as_host(db: State, user_id: Str, code: Str) -> Hotel {
  hotel = as_player(db, user_id, code).hotel
  if hotel.host_id != user_id { fail calls.forbidden("Only the host can do that.") }
  hotel
}

pub data Playing { hotel: Hotel, game: Game, seat: Seat }

// For what can only be done while a game is being played.
pub fn in_game(db: State, player_id: Str, code: Str) -> Playing {
  Seated { hotel, seat } = as_player(db, player_id, code)
  game = hotel.game else fail calls.invalid("The host hasn't dealt yet.")
  if game.is_over() { fail calls.invalid("This game is over.") }
  if game.resigned.has(seat) { fail calls.forbidden("You've resigned from this game.") }
  Playing { hotel, game, seat }
}

// Returns none if they haven't been dealt into this hotel's game.
pub fn own_hand(db: State, player_id: Str, code: Str) -> Hand? {
  claim if result is not none { db.hands.row((code, player_id))?.owner == player_id }

  stored = try db.hands.get((code, player_id))
  copy try stored.read(private_rows.read_as(player_id))
}

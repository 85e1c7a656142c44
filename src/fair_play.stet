// What `State.rules` asks of any change to a game. None of this calls the mutations' own checks,
// so that a mistake in one of those isn't also in the rule.
import ../share/house_rules { Seat }
import ./hotel { Hotel }

// A job has no user. Nor has an export that's `by anyone`, so main.stet lists who may take a turn.
const no_user = ""

// Whether this is the seat's own player, or the server acting for a robot.
fn acts_for(user_id: Str, hotel: Hotel, seat: Seat) -> Bool {
  player = hotel.players.get(seat) else return false
  player.id == user_id or (player.is_robot and user_id == no_user)
}

pub fn moves_guests_in_turn(was: Hotel?, now: Hotel?, user_id: Str) -> Bool {
  (some(hotel), some(earlier), some(later)) = (was, was?.game, now?.game) else return true
  (later.guests == earlier.guests and later.checked_out == earlier.checked_out)
    or acts_for(user_id, hotel, earlier.current)
}

pub fn ends_turn_by_right(was: Hotel?, now: Hotel?, user_id: Str, time: Moment) -> Bool {
  (some(hotel), some(earlier), some(later)) = (was, was?.game, now?.game) else return true
  if later.turn == earlier.turn and later.current == earlier.current { return true }
  is_playing = hotel.seat_of(user_id) is some(seat) and not earlier.resigned.has(seat)
  acts_for(user_id, hotel, earlier.current)
    or (is_playing and time >= hotel.changed + hotel.pace.turn_time)
}

pub fn keeps_clock(was: Hotel?, now: Hotel?, time: Moment) -> Bool {
  later = now?.game else return true
  if now?.pace != was?.pace { return false }
  if later.turn != was?.game?.turn { return now?.changed == time }
  now?.changed == was?.changed or later.is_over()
}

pub fn resigns_only_self(was: Hotel?, now: Hotel?, user_id: Str) -> Bool {
  (some(hotel), some(earlier), some(later)) = (was, was?.game, now?.game) else return true
  later.resigned == earlier.resigned
    or (hotel.seat_of(user_id) is some(seat) and later.resigned == earlier.resigned + [seat])
}

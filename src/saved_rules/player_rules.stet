// The saved rules on who may play, skip or resign.
import server/saved_state { Tx }
import ../../share/house_rules { Seat }
import ../hotel { Hotel }
import ../logbook { Entry }
import ../state { State }
import ./lookups { new_entry }

pub fn check(before: State, after: State, edit tx: Tx) {
  var kept = tx.keeps_rule(
    "only the player whose turn it is moves the guests",
    after.hotels.all_changes(before.hotels, (_, was, now) => {
      moves_guests_in_turn(was, now, tx.user_id)
    }),
  )
  proved require kept

  kept = tx.keeps_rule(
    "only its player ends a turn, or a rival once it's late",
    after.hotels.all_changes(before.hotels, (code, was, now) => {
      ends_turn_by_right(was, now, new_entry(before, after, code), tx.user_id, tx.now)
    }),
  )
  proved require kept

  kept = tx.keeps_rule(
    "players resign only for themselves, and for good",
    after.hotels.all_changes(before.hotels, (_, was, now) => {
      resigns_only_self(was, now, tx.user_id)
    }),
  )
  proved require kept

  kept = tx.keeps_rule(
    "a game that's over never changes",
    after.hotels.all_changes(before.hotels, (_, was, now) => stays_over(was, now)),
  )
  proved require kept
}

fn moves_guests_in_turn(was: Hotel?, now: Hotel?, user_id: Str) -> Bool {
  (some(hotel), some(earlier), some(later)) = (was, was?.game, now?.game) else return true
  (later.guests == earlier.guests and later.checked_out == earlier.checked_out)
    or acts_for(user_id, hotel, earlier.current)
}

fn ends_turn_by_right(was: Hotel?, now: Hotel?, entry: Entry?, user_id: Str, time: Moment) -> Bool {
  (some(hotel), some(earlier), some(later)) = (was, was?.game, now?.game) else return true
  if later.turn == earlier.turn and later.current == earlier.current { return true }
  if entry?.event != :skipped { return acts_for(user_id, hotel, earlier.current) }
  seat = hotel.seat_of(user_id) else return false
  seat != earlier.current
    and not earlier.resigned.has(seat)
    and time >= hotel.stage_began + hotel.pace.turn_time
}

fn resigns_only_self(was: Hotel?, now: Hotel?, user_id: Str) -> Bool {
  (some(hotel), some(earlier), some(later)) = (was, was?.game, now?.game) else return true
  later.resigned == earlier.resigned
    or (hotel.seat_of(user_id) is some(seat) and later.resigned == earlier.resigned + [seat])
}

fn stays_over(was: Hotel?, now: Hotel?) -> Bool {
  was?.game?.is_over() != true or now?.game == was?.game
}

// A job has no user. Nor has an export that's `by anyone`, so main.stet lists who may take a turn.
const no_user = ""

// Whether this is the seat's own player, or the server acting for a robot.
fn acts_for(user_id: Str, hotel: Hotel, seat: Seat) -> Bool {
  player = hotel.players.get(seat) else return false
  player.id == user_id or (player.is_robot and user_id == no_user)
}

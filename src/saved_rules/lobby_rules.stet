// The saved rules on opening and closing a hotel, and on taking its seats.
import server/saved_state { Tx }
import ../hotel { Hotel }
import ../state { max_hotels_a_day, State }

pub fn check(before: State, after: State, edit tx: Tx) {
  var kept = tx.keeps_rule(
    "only its one host opens or closes a hotel",
    after.hotels.all_changes(before.hotels, (_, was, now) => keeps_its_host(was, now, tx.user_id)),
  )
  proved require kept

  kept = tx.keeps_rule(
    "only the host changes more than their own seat",
    after.hotels.all_changes(before.hotels, (_, was, now) => {
      changes_only_own_seat(was, now, tx.user_id) or was?.host_id == tx.user_id
    }),
  )
  proved require kept

  tx.guard_rule(
    "nobody is seated in more hotels than a day allows",
    after.hotels.all_changes(before.hotels, (_, was, now) => {
      seats_within_limit(after, was, now, tx.now)
    }),
  )
}

fn keeps_its_host(was: Hotel?, now: Hotel?, user_id: Str) -> Bool {
  match (was, now) {
    (some(earlier), some(later)) => earlier.host_id == later.host_id
    (some(hotel), none) | (none, some(hotel)) => hotel.host_id == user_id
    (none, none) => true
  }
}

// Whether the name and the pace stay, and the user at most gives up their seat or takes the last.
fn changes_only_own_seat(was: Hotel?, now: Hotel?, user_id: Str) -> Bool {
  (some(earlier), some(later)) = (was, now) else return true
  if later.name != earlier.name or later.pace != earlier.pace { return false }
  if later.players == earlier.players { return true }
  if earlier.has_player(user_id) {
    return later.players == earlier.players.filter(player => player.id != user_id)
  }

  newcomer = later.players.last() else return false
  newcomer.id == user_id and not newcomer.is_robot and later.players == earlier.players + [newcomer]
}

fn seats_within_limit(after: State, was: Hotel?, now: Hotel?, time: Moment) -> Bool {
  hotel = now else return true
  hotel.players.all(player => {
    was?.has_player(player.id) == true or after.hotels_today(player.id, time) <= max_hotels_a_day
  })
}

// The saved rules on the people whom a host removes.
import server/saved_state { Tx }
import ../hotel { Hotel }
import ../state { State }

pub fn check(before: State, after: State, edit tx: Tx) {
  var kept = tx.keeps_rule(
    "nobody who is kept out gets a seat",
    after.hotels.all_changes(before.hotels, (_, was, now) => seats_nobody_removed(was, now)),
  )
  proved require kept

  kept = tx.keeps_rule(
    "only the host says who is kept out, before the deal",
    after.hotels.all_changes(before.hotels, (_, was, now) => {
      leaves_list_to_host(was, now, tx.user_id)
    }),
  )
  proved require kept

  kept = tx.keeps_rule(
    "just the people who were removed are kept out",
    after.hotels.all_changes(before.hotels, (_, was, now) => {
      remembers_removals(was, now, tx.user_id)
    }),
  )
  proved require kept
}

// Whether no person who was being kept out gains a seat.
fn seats_nobody_removed(was: Hotel?, now: Hotel?) -> Bool {
  (some(earlier), some(later)) = (was, now) else return true
  later.players.all(player => {
    player.is_robot or earlier.has_player(player.id) or not earlier.removed.has(player.id)
  })
}

fn leaves_list_to_host(was: Hotel?, now: Hotel?, user_id: Str) -> Bool {
  (some(earlier), some(later)) = (was, now) else return true
  later.removed == earlier.removed or (earlier.host_id == user_id and later.game is none)
}

// Whether a change of seats keeps out just those who were, and the people that it removes. Any
// other change can only let people back in.
fn remembers_removals(was: Hotel?, now: Hotel?, user_id: Str) -> Bool {
  later = now else return true
  earlier = was else return later.removed.is_empty()
  (were_out, are_out) = (Set.of(earlier.removed), Set.of(later.removed))
  if later.players == earlier.players { return later.removed.all(id => were_out.has(id)) }

  unseated = earlier.players.filter(player => {
    not player.is_robot and player.id != user_id and not later.has_player(player.id)
  })

  earlier.removed.all(id => are_out.has(id))
    and unseated.all(player => are_out.has(player.id))
    and later.removed.all(id => were_out.has(id) or unseated.any(player => player.id == id))
}

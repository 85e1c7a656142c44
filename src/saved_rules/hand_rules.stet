// The saved rules on lucky numbers and decks.
import server/private_rows { Private }
import server/saved_state { Tx }
import ../hand { Hand }
import ../state { State }
import ./lookups { new_entry, progress }

pub fn check(before: State, after: State, edit tx: Tx) {
  var kept = tx.keeps_rule(
    "nobody's lucky numbers ever change",
    after.hands.all_changes(before.hands, (_, was, now) => keeps_its_luck(was, now)),
  )
  proved require kept

  kept = tx.keeps_rule(
    "a hand changes only by the deal and its owner's turns",
    after.hands.all_changes(before.hands, (key, was, now) => {
      now == was or may_change_hand(before, after, key)
    }),
  )
  proved require kept
}

pub fn keeps_its_luck(was: Private<Hand>?, now: Private<Hand>?) -> Bool {
  earlier = was else return true
  reader = private_rows.read_as(earlier.owner)
  now?.read(reader)?.lucky == earlier.read(reader)?.lucky
}

// Whether this change deals that hand, or records a turn of its owner's.
fn may_change_hand(before: State, after: State, key: (Text, Text)) -> Bool {
  (code, player_id) = key
  if not before.hands.has(key) {
    return progress(before, code) is none and progress(after, code) is not none
  }

  entry = new_entry(before, after, code) else return false
  entry.event is :played(_, _, _)
    and before.hotels.read(code, hotel => hotel.players.get(entry.seat)?.id == player_id) == true
}

// What the saved rules on several subjects need to find out about a change.
import server/private_rows
import ../hand { Hand }
import ../logbook { Entry }
import ../state { State }

// The entry that this change adds to a hotel's logbook.
pub fn new_entry(before: State, after: State, code: Str) -> Entry? {
  key = (code, before.logbook.count_under(code) + 1)
  if before.logbook.has(key) { none } else { after.logbook.get(key) }
}

// A game's turn and its number of resignations. Each turn, skip or resignation changes that pair.
pub fn progress(db: State, code: Str) -> (Int, Size)? {
  try db.hotels.read(code, hotel => hotel.game.map(game => (game.turn, game.resigned.size)))
}

pub fn hand_in(db: State, code: Str, player_id: Str) -> Hand? {
  stored = try db.hands.get((code, player_id))
  copy try stored.read(private_rows.read_as(player_id))
}

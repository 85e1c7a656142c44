// Who may see and do what. Queries and mutations get their rows from these functions, and don't
// test the user themselves.
import ./hotel { Hotel }
import ./state { State }

// The hotels in which the user has a seat, with their codes, newest first.
pub fn hotels_of(db: State, user_id: Str) -> List<(Text, Hotel)> {
  found = db.hotels.all_with_key(it => it.player, user_id).to_list()
  found.sorted_by(((_, hotel)) => hotel.opened).reversed()
}

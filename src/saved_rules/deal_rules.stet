// The saved rules on the deal.
import server/saved_state { Tx }
import ../game { Game }
import ../hotel { Hotel }
import ../state { State }
import ./lookups { hand_in }

pub fn check(before: State, after: State, edit tx: Tx) {
  var kept = tx.keeps_rule(
    "only the host deals, and that fixes the seats",
    after.hotels.all_changes(before.hotels, (_, was, now) => is_dealt_once(was, now, tx.user_id)),
  )
  proved require kept

  kept = tx.keeps_rule(
    "a game begins empty, with a hand for each player",
    after.hotels.all_changes(before.hotels, (code, was, now) => {
      begins_level(after, code, was, now)
    }),
  )
  proved require kept
}

fn is_dealt_once(was: Hotel?, now: Hotel?, user_id: Str) -> Bool {
  if was?.game is none { return now?.game is none or now?.host_id == user_id }
  now?.game is not none and now?.players == was?.players
}

// Whether a game that this change deals has nothing played yet, and a hand for each of its seats.
fn begins_level(after: State, code: Str, was: Hotel?, now: Hotel?) -> Bool {
  (none, some(hotel), some(game)) = (was?.game, now, now?.game) else return true
  game == Game(game.player_count, game.current)
    and game.current < game.player_count
    and game.player_count == hotel.players.size
    and hotel.players.all(player => hand_in(after, code, player.id) is not none)
}

// The saved rules on a turn's clock, and on the date when a game finishes.
import server/saved_state { Tx }
import ../../share/house_rules { max_players, Seat }
import ../hotel { Hotel }
import ../state { State }

pub fn check(before: State, after: State, edit tx: Tx) {
  var kept = tx.keeps_rule(
    "a turn's clock starts with it, and is left alone",
    after.hotels.all_changes(before.hotels, (_, was, now) => keeps_clock(was, now, tx.now)),
  )
  proved require kept

  kept = tx.keeps_rule(
    "a player's game is dated as it finishes, and for good",
    after.hotels.all_changes(before.hotels, (_, was, now) => dates_each_finish(was, now, tx.now)),
  )
  proved require kept
}

fn keeps_clock(was: Hotel?, now: Hotel?, time: Moment) -> Bool {
  later = now?.game else return true
  if now?.pace != was?.pace { return false }
  if later.turn != was?.game?.turn { return now?.stage_began == time }

  // A resignation out of turn can end the game with no new turn. There's then no clock to keep, and
  // `dates_each_finish` checks the time instead.
  now?.stage_began == was?.stage_began or later.is_over()
}

// Whether each player who had finished keeps their date, and each who finishes now gets this one.
fn dates_each_finish(was: Hotel?, now: Hotel?, time: Moment) -> Bool {
  (some(earlier), some(later)) = (was, now) else return true
  List.filled_by(max_players, seat => Seat(seat)).all(seat => {
    if has_finished(earlier, seat) { return later.finished_at(seat) == earlier.finished_at(seat) }
    later.finished_at(seat) == if has_finished(later, seat) { some(time) } else { none }
  })
}

fn has_finished(hotel: Hotel, seat: Seat) -> Bool {
  hotel.game is some(game) and (game.is_over() or game.resigned.has(seat))
}

// Keeps a game going when one of its players can't.
import calls
import server/backend { Now, Tx, User }
import ./access
import ./hotel { Hotel }
import ./logbook
import ./state { State }
import ./turns

// A turn ends by the server's clock, so the page counts down by that too.
export query server_time(_user: User, now: Now) -> Moment { now }

// A late player can still play until a rival does this, so friends may be as patient as they like.
export mutation skip(_user: User, edit db: State, edit tx: Tx, code: Text, turn: Int) {
  playing = access.in_game(db, tx.user_id, code)
  var game = copy playing.game
  turns.check_up_to_date(game, turn)
  if game.current == playing.seat { fail calls.forbidden("You can't skip your own turn.") }
  if tx.now < playing.hotel.turn_ends() { fail calls.invalid("They still have time to play.") }

  logbook.add(edit db, code, game.current, :skipped)
  game.end_turn()
  db.hotels.put(code, Hotel { ..playing.hotel, game, stage_began: tx.now })
}

export mutation resign(_user: User, edit db: State, edit tx: Tx, code: Text) {
  playing = access.in_game(db, tx.user_id, code)
  var hotel = copy playing.hotel, game = copy playing.game
  game.resign(playing.seat)
  if game.still_playing().all(seat => hotel.players[seat].is_robot) { game.abandon() }

  // Resigning out of turn leaves the current player's clock running, unless it ends the game. That
  // begins the last stage, whose time is when the others finished.
  passes_turn_on = game.turn != playing.game.turn
  if passes_turn_on or game.is_over() { hotel.stage_began = tx.now }
  hotel.resigned_at[playing.seat] = tx.now
  hotel.game = game
  db.hotels.put(code, hotel)
  logbook.add(edit db, code, playing.seat, :resigned)
}

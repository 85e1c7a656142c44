// Robots take their turns by themselves, under the same rules as everyone else.
import server/backend { Tx }
import server/jobs
import ./access
import ./game { Game, Move }
import ./hotel { Player }
import ./logbook
import ./notebooks
import ./state { database, State }
import ./strategy
import ./turns

// Plays each robot's turn when it's due, until the server stops.
pub fn keep_playing() {
  jobs.when_due(database, db => db.hotels.times(it => it.robot_due), take_turn)
}

fn take_turn(edit db: State, edit tx: Tx, code: Str) {
  (robot, game) = due_to_play(db, code)
  turns.take_turn(edit db, robot.id, code, game.turn, choose_move(db, code), tx.now) catch _ {
    panic("a robot only makes legal moves")
  }
}

pub fn choose_move(db: State, code: Str) -> Move {
  (robot, game) = due_to_play(db, code)
  hand = access.own_hand(db, robot.id, code) else panic("every player is dealt a hand")
  known = notebooks.of_game(game, logbook.whole(db, code))
  strategy.choose(game, hand.cards(), hand.lucky, known) else panic("a hand has cards")
}

fn due_to_play(db: State, code: Str) -> (Player, Game) {
  hotel = db.hotels.get(code) else panic("a row that's due is there")
  (some(robot), some(game)) = (hotel.robot_to_play(), hotel.game) else panic("a robot is due")
  (robot, game)
}

// Proofs that the code which can read a hand gives nothing of it away. Each runs that code twice,
// with one hand replaced for the second run, and claims that nobody else could tell.
import server/backend { User }
import server/private_rows { Private }
import ./game { Move }
import ./hand { Hand }
import ./hotel_view
import ./robots
import ./state { State }
import ./turn_spec { hand_of, lucky_by_seat }
import ./turns { take_turn }

// Any hand at all, to put in place of any player's.
pub data Swap { code: Text, player_id: Text, hand: Private<Hand> }

// A hotel's screen, or its refusal, is the same whatever anyone else holds.
pub fn hotel_hides_hands(edit db: State, user: User, code: Text, swap: Swap) -> ProofOnly<Bool>
    fails nothing {
  claim result

  if swap.player_id == user.id { return proof_only(true) }
  before = outcome(() => hotel_view.get(user, db, code))
  db.hands.put((swap.code, swap.player_id), swap.hand)
  after = outcome(() => hotel_view.get(user, db, code))
  proof_only(identical(before, after))
}

// A robot chooses the same move whatever anyone else holds.
pub fn robot_ignores_hands(edit db: State, code: Text, swap: Swap) -> Bool fails nothing {
  claim result

  hotel = db.hotels.get(code) else return true
  game = hotel.game else return true
  if hotel.players.get(game.current)?.id == swap.player_id { return true }
  before = robots.choose_move(db, code)
  db.hands.put((swap.code, swap.player_id), swap.hand)
  before == robots.choose_move(db, code)
}

// Any turn that anyone tries to play.
pub data Attempt { player_id: Text, code: Text, turn: Int, move: Move, now: Moment }

// A turn is accepted, or refused in the same words, whatever anyone else holds.
pub fn refusal_hides_hands(edit db: State, attempt: Attempt, swap: Swap) -> ProofOnly<Bool>
    fails nothing {
  claim result

  Attempt { player_id, code, turn, move, now } = attempt
  if swap.player_id == player_id { return proof_only(true) }
  var other = swapped(copy db, swap)
  first = outcome(() => take_turn(edit db, player_id, code, turn, move, now))

  // allow(lost-edit): the second run is only compared with the first.
  second = outcome(() => take_turn(edit other, player_id, code, turn, move, now))
  proof_only(identical(first, second))
}

// Apart from that hand, a turn saves the same rows whatever one hand has in it, even its own
// player's, as long as the same guests land on a lucky number of their owner's.
pub fn turn_saves_no_secret(edit db: State, attempt: Attempt, swap: Swap) -> ProofOnly<Bool>
    fails nothing {
  claim result

  Attempt { player_id, code, turn, move, now } = attempt
  hotel = db.hotels.get(code) else return proof_only(true)
  game = hotel.game else return proof_only(true)
  var other = swapped(copy db, swap)
  spec lucky = lucky_by_seat(db, code, hotel)
  spec other_lucky = lucky_by_seat(other, code, hotel)
  take_turn(edit db, player_id, code, turn, move, now) catch _ { return proof_only(true) }

  // allow(lost-edit): the second run is only compared with the first.
  take_turn(edit other, player_id, code, turn, move, now) catch _ { return proof_only(true) }

  proof game.ignores_unreached_numbers(move, lucky, other_lucky)
  prove if game.lands_alike(move, lucky, other_lucky) {
    db.hotels.row(code)?.game == other.hotels.row(code)?.game
  }

  proof_only(if game.lands_alike(move, lucky, other_lucky) { differ_only_by(swap, db, other) })
}

fn swapped(take db: State, swap: Swap) -> State {
  db.hands.put((swap.code, swap.player_id), swap.hand)
  db
}

spec fn differ_only_by(swap: Swap, db: State, other: State) -> Bool {
  // A new table won't compile until it's listed here.
  State { names, hotels, logbook, hands: _ } = db
  identical(names, other.names)
    and (every code: Text { hotels.row(code) == other.hotels.row(code) })
    and (every key: (Text, Int) { logbook.row(key) == other.logbook.row(key) })
    and every key: (Text, Text) {
      key == (swap.code, swap.player_id)
        or hand_of(db, key.0, key.1) == hand_of(other, key.0, key.1)
    }
}

type Outcome<T, E> = answered(T) | refused(E)

fn outcome<T, E>(ask: fn() -> T fails E) -> Outcome<T, E> {
  :answered(ask() catch refusal { return :refused(refusal) })
}

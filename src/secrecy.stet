// A proof that the one query that can read a hand gives away nobody else's. It asks twice, with
// another player's hand replaced in between, and claims that the answer or the refusal is the same.
import server/backend { User }
import server/private_rows { Private }
import ./hand { Hand }
import ./hotel_view
import ./hotels
import ./state { State }

// Any hand at all, to put in place of any player's.
pub data Swap { code: Text, player_id: Text, hand: Private<Hand> }

pub fn hotel_hides_hands(edit db: State, user: User, code: Text, swap: Swap) -> ProofOnly<Bool>
    fails nothing {
  claim result

  if swap.player_id == user.id { return proof_only(true) }
  before = outcome(() => hotel_view.get(user, db, code))
  db.hands.put((swap.code, swap.player_id), swap.hand)
  after = outcome(() => hotel_view.get(user, db, code))
  proof_only(identical(before, after))
}

type Outcome<T, E> = answered(T) | refused(E)

fn outcome<T, E>(ask: fn() -> T fails E) -> Outcome<T, E> {
  :answered(ask() catch refusal { return :refused(refusal) })
}

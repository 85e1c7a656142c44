// The saved rules on the logbook, by which a game changes only as the rules of play say.
import server/saved_state { Tx }
import ../../share/cards { Card }
import ../../share/house_rules { LuckyNumber, Seat }
import ../game { Game, Move }
import ../hotel { Hotel }
import ../logbook { Entry }
import ../state { State }
import ../turn_spec
import ./lookups { hand_in, new_entry, progress }

pub fn check(before: State, after: State, edit tx: Tx) {
  var kept = tx.keeps_rule(
    "the record of a turn is never changed",
    after.logbook.all_old_rows(before.logbook, _ => false),
  )
  proved require kept

  kept = tx.keeps_rule(
    "a game changes only by the step that's recorded",
    after.hotels.all_changes(before.hotels, (code, was, now) => {
      follows_logbook(before, after, code, was, now)
    }),
  )
  proved require kept

  kept = tx.keeps_rule(
    "only what happened is recorded",
    after.logbook.all_changes(before.logbook, (key, was, now) => {
      was is not none or records_a_change(before, after, key, now)
    }),
  )
  proved require kept
}

// Whether replaying the new entry on the game as it was gives the game that's being saved.
fn follows_logbook(before: State, after: State, code: Str, was: Hotel?, now: Hotel?) -> Bool {
  (some(hotel), some(earlier), some(later)) = (was, was?.game, now?.game) else return true
  Entry { seat, event, .. } = new_entry(before, after, code) else return later == earlier
  match event {
    :played(card, room, leavers) => seat == earlier.current
      and hotel.players.get(seat) is some(player)
      and is_spent(before, after, code, player.id, card)
      and earlier.after_playing(Move { card, room }, lucky_numbers(before, code, hotel)) == later
      and later.checked_out == earlier.checked_out + leavers
    :skipped => seat == earlier.current and later == after_skipping(earlier)
    :resigned => later == after_resigning(earlier, hotel, seat)
  }
}

// Whether a new entry is the next one, and so is the one that `follows_logbook` replays.
fn records_a_change(before: State, after: State, key: (Text, Int), entry: Entry?) -> Bool {
  (code, number) = key
  (some(earlier), some(later)) = (progress(before, code), progress(after, code)) else return false
  number == before.logbook.count_under(code) + 1 and entry?.number == number and later != earlier
}

fn is_spent(before: State, after: State, code: Str, player_id: Str, card: Card) -> Bool {
  var hand = hand_in(before, code, player_id) else return false
  was_held = hand.play(card)
  was_held and hand_in(after, code, player_id) == hand
}

fn after_skipping(take game: Game) -> Game {
  game.end_turn()
  game
}

fn after_resigning(take game: Game, hotel: Hotel, leaver: Seat) -> Game {
  game.resign(leaver)
  if game.still_playing().all(seat => hotel.players.get(seat)?.is_robot == true) { game.abandon() }
  game
}

fn lucky_numbers(db: State, code: Str, hotel: Hotel) -> List<List<LuckyNumber>> {
  claim result == turn_spec.lucky_by_seat(db, code, hotel)

  hotel.players.map(player => hand_in(db, code, player.id)?.lucky.list() else [])
}

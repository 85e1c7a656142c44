// What `State.rules` asks of any change to a game. This shares the methods of Game and Hand with
// the mutations, since those have claims of their own, but none of the checks in access.stet.
import server/private_rows
import ../share/cards { Card }
import ../share/house_rules { LuckyNumber, max_players, Seat }
import ./game { Game, Move }
import ./hand { Hand }
import ./hotel { Hotel }
import ./logbook { Entry }
import ./state { State }
import ./turn_spec

// A job has no user. Nor has an export that's `by anyone`, so main.stet lists who may take a turn.
const no_user = ""

// Whether this is the seat's own player, or the server acting for a robot.
fn acts_for(user_id: Str, hotel: Hotel, seat: Seat) -> Bool {
  player = hotel.players.get(seat) else return false
  player.id == user_id or (player.is_robot and user_id == no_user)
}

// Whether the name and the pace stay, and the user at most gives up their seat or takes the last.
pub fn changes_only_own_seat(was: Hotel?, now: Hotel?, user_id: Str) -> Bool {
  (some(earlier), some(later)) = (was, now) else return true
  if later.name != earlier.name or later.pace != earlier.pace { return false }
  if later.players == earlier.players { return true }
  if earlier.has_player(user_id) {
    return later.players == earlier.players.filter(player => player.id != user_id)
  }

  newcomer = later.players.last() else return false
  newcomer.id == user_id and not newcomer.is_robot and later.players == earlier.players + [newcomer]
}

// Whether no person who was being kept out gains a seat.
pub fn seats_nobody_removed(was: Hotel?, now: Hotel?) -> Bool {
  (some(earlier), some(later)) = (was, now) else return true
  later.players.all(player => {
    player.is_robot or earlier.has_player(player.id) or not earlier.removed.has(player.id)
  })
}

// Whether a change of seats keeps out just those who were, and the people that it removes. Any
// other change can only let people back in.
pub fn remembers_removals(was: Hotel?, now: Hotel?, user_id: Str) -> Bool {
  later = now else return true
  earlier = was else return later.removed.is_empty()
  (were_out, are_out) = (Set.of(earlier.removed), Set.of(later.removed))
  if later.players == earlier.players { return later.removed.all(id => were_out.has(id)) }

  unseated = earlier.players.filter(player => {
    not player.is_robot and player.id != user_id and not later.has_player(player.id)
  })

  earlier.removed.all(id => are_out.has(id))
    and unseated.all(player => are_out.has(player.id))
    and later.removed.all(id => were_out.has(id) or unseated.any(player => player.id == id))
}

pub fn moves_guests_in_turn(was: Hotel?, now: Hotel?, user_id: Str) -> Bool {
  (some(hotel), some(earlier), some(later)) = (was, was?.game, now?.game) else return true
  (later.guests == earlier.guests and later.checked_out == earlier.checked_out)
    or acts_for(user_id, hotel, earlier.current)
}

// The entry that this change adds to a hotel's logbook.
pub fn new_entry(before: State, after: State, code: Str) -> Entry? {
  key = (code, before.logbook.count_under(code) + 1)
  if before.logbook.has(key) { none } else { after.logbook.get(key) }
}

pub fn ends_turn_by_right(
  was: Hotel?,
  now: Hotel?,
  entry: Entry?,
  user_id: Str,
  time: Moment,
) -> Bool {
  (some(hotel), some(earlier), some(later)) = (was, was?.game, now?.game) else return true
  if later.turn == earlier.turn and later.current == earlier.current { return true }
  if entry?.event != :skipped { return acts_for(user_id, hotel, earlier.current) }
  seat = hotel.seat_of(user_id) else return false
  seat != earlier.current
    and not earlier.resigned.has(seat)
    and time >= hotel.changed + hotel.pace.turn_time
}

pub fn keeps_clock(was: Hotel?, now: Hotel?, time: Moment) -> Bool {
  later = now?.game else return true
  if now?.pace != was?.pace { return false }
  if later.turn != was?.game?.turn { return now?.changed == time }
  now?.changed == was?.changed or later.is_over()
}

pub fn resigns_only_self(was: Hotel?, now: Hotel?, user_id: Str) -> Bool {
  (some(hotel), some(earlier), some(later)) = (was, was?.game, now?.game) else return true
  later.resigned == earlier.resigned
    or (hotel.seat_of(user_id) is some(seat) and later.resigned == earlier.resigned + [seat])
}

// Whether each player who had finished keeps their date, and each who finishes now gets this one.
pub fn dates_each_finish(was: Hotel?, now: Hotel?, time: Moment) -> Bool {
  (some(earlier), some(later)) = (was, now) else return true
  List.filled_by(max_players, seat => Seat(seat)).all(seat => {
    if has_finished(earlier, seat) { return later.finished_at(seat) == earlier.finished_at(seat) }
    later.finished_at(seat) == if has_finished(later, seat) { some(time) } else { none }
  })
}

fn has_finished(hotel: Hotel, seat: Seat) -> Bool {
  hotel.game is some(game) and (game.is_over() or game.resigned.has(seat))
}

// Whether replaying the new entry on the game as it was gives the game that's being saved.
pub fn follows_logbook(before: State, after: State, code: Str, was: Hotel?, now: Hotel?) -> Bool {
  (some(hotel), some(earlier), some(later)) = (was, was?.game, now?.game) else return true
  Entry { seat, event, .. } = new_entry(before, after, code) else return later == earlier
  match event {
    :played(card, room, leavers) => seat == earlier.current
      and hotel.players.get(seat) is some(player)
      and is_spent(before, after, code, player.id, card)
      and earlier.after_playing(Move { card, room }, lucky_numbers(before, code, hotel)) == later
      and later.checked_out == earlier.checked_out + leavers
    :skipped => seat == earlier.current and later == after_skipping(earlier)
    :resigned => later == after_resigning(earlier, hotel, seat)
  }
}

// Whether a new entry is the next one, and so is the one that `follows_logbook` replays.
pub fn records_a_change(before: State, after: State, key: (Text, Int), entry: Entry?) -> Bool {
  (code, number) = key
  (some(earlier), some(later)) = (progress(before, code), progress(after, code)) else return false
  number == before.logbook.count_under(code) + 1 and entry?.number == number and later != earlier
}

fn progress(db: State, code: Str) -> (Int, Size)? {
  try db.hotels.read(code, hotel => hotel.game.map(game => (game.turn, game.resigned.size)))
}

// Whether a game that this change deals has nothing played yet, and a hand for each of its seats.
pub fn begins_level(after: State, code: Str, was: Hotel?, now: Hotel?) -> Bool {
  (none, some(hotel), some(game)) = (was?.game, now, now?.game) else return true
  game == Game(game.player_count, game.current)
    and game.current < game.player_count
    and game.player_count == hotel.players.size
    and hotel.players.all(player => hand_in(after, code, player.id) is not none)
}

// Whether this change deals that hand, or records a turn of its owner's.
pub fn may_change_hand(before: State, after: State, key: (Text, Text)) -> Bool {
  (code, player_id) = key
  if not before.hands.has(key) {
    return progress(before, code) is none and progress(after, code) is not none
  }

  entry = new_entry(before, after, code) else return false
  entry.event is :played(_, _, _)
    and before.hotels.read(code, hotel => hotel.players.get(entry.seat)?.id == player_id) == true
}

fn is_spent(before: State, after: State, code: Str, player_id: Str, card: Card) -> Bool {
  var hand = hand_in(before, code, player_id) else return false
  was_held = hand.play(card)
  was_held and hand_in(after, code, player_id) == hand
}

fn after_skipping(take game: Game) -> Game {
  game.end_turn()
  game
}

fn after_resigning(take game: Game, hotel: Hotel, leaver: Seat) -> Game {
  game.resign(leaver)
  if game.still_playing().all(seat => hotel.players.get(seat)?.is_robot == true) { game.abandon() }
  game
}

fn lucky_numbers(db: State, code: Str, hotel: Hotel) -> List<List<LuckyNumber>> {
  claim result == turn_spec.lucky_by_seat(db, code, hotel)

  hotel.players.map(player => hand_in(db, code, player.id)?.lucky.list() else [])
}

fn hand_in(db: State, code: Str, player_id: Str) -> Hand? {
  stored = try db.hands.get((code, player_id))
  copy try stored.read(private_rows.read_as(player_id))
}

// What a turn has to do to the saved data, for claims to use. This reads the rows for itself, so
// that it doesn't share a mistake with the code that it describes.
import server/private_rows { Private }
import ../share/cards { Card }
import ../share/house_rules { LuckyNumber }
import ./game { Game, Move }
import ./hand { Hand }
import ./hotel { Hotel }
import ./logbook { Entry }
import ./state { State }

// It's their turn, in a game that's still on, and they hold the card and chose a legal room.
pub spec fn may_play(db: State, player_id: Str, code: Str, turn: Int, move: Move) -> Bool {
  hotel = db.hotels.row(code) else return false
  (some(game), some(hand)) = (hotel.game, hand_of(db, code, player_id)) else return false
  hotel.seat_of(player_id) == game.current
    and not game.resigned.has(game.current)
    and not game.is_over()
    and turn == game.turn
    and hand.holds(move.card)
    and game.has_room_for(move)
}

// The hotel has what `Game.play` gives for each seat's own lucky numbers, and its clock restarts.
pub spec fn saves_game(before: State, after: State, code: Str, move: Move, now: Moment) -> Bool {
  (some(was), some(hotel)) = (before.hotels.row(code), after.hotels.row(code)) else return false
  (some(earlier), some(later)) = (was.game, hotel.game) else return false
  earlier.after_playing(move, lucky_by_seat(before, code, was)) == later
    and identical(hotel, Hotel { ..was, game: later, stage_began: now })
    and after.hotels.differs_only_at(before.hotels, code)
}

// The logbook gains one entry, with only the player, their move and who checked out.
pub spec fn records_turn(before: State, after: State, code: Str, move: Move) -> Bool {
  (some(earlier), some(later)) =
    (before.hotels.row(code)?.game, after.hotels.row(code)?.game) else return false
  number = before.logbook.count_in(:under(code)) + 1
  entry = after.logbook.row((code, number)) else return false
  entry.number == number
    and entry.seat == earlier.current
    and entry.event is :played(card, room, leavers)
    and card == move.card
    and room == move.room
    and later.checked_out == earlier.checked_out + leavers
    and after.logbook.differs_only_at(before.logbook, (code, number))
}

// The card goes to the bottom of the player's deck, and no other hand changes.
pub spec fn spends_card(
  before: State,
  after: State,
  player_id: Str,
  code: Str,
  card: Card,
) -> Bool {
  (some(earlier), some(later)) =
    (hand_of(before, code, player_id), hand_of(after, code, player_id)) else return false
  later.is_left_by(earlier, card) and after.hands.differs_only_at(before.hands, (code, player_id))
}

pub spec fn lucky_by_seat(db: State, code: Str, hotel: Hotel) -> [List<LuckyNumber>] {
  hotel.players.map(player => hand_of(db, code, player.id)?.lucky.list() else [])
}

pub spec fn hand_of(db: State, code: Str, player_id: Str) -> Hand? {
  db.hands.row((code, player_id))?.read(private_rows.read_as(player_id))
}

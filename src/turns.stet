// Playing a turn.
import calls
import server/backend { Tx, User }
import server/private_rows { Private }
import ../share/cards { Card }
import ../share/house_rules { CheckInRoom, LuckyNumber }
import ./access
import ./game { Game, Move }
import ./hotel { Hotel }
import ./logbook
import ./saved_rules/hand_rules
import ./state { State }
import ./turn_spec { may_play, records_turn, saves_game, spends_card }

// `turn` is the one that the player was looking at, so a screen that's behind can't play.
export mutation play(
  _user: User,
  edit db: State,
  edit tx: Tx,
  code: Text,
  turn: Int,
  card: Card,
  room: CheckInRoom?,
) {
  spec move = Move { card, room }
  claim succeeds == may_play(old db, tx.user_id, code, turn, move)
  claim if succeeds { saves_game(old db, db, code, move, tx.now) }

  take_turn(edit db, tx.user_id, code, turn, Move { card, room }, tx.now)
}

// Only this, and the saved rules that check it, act on everyone's lucky numbers. It returns
// nothing, and all that it saves of them is who checked out.
pub fn take_turn(edit db: State, player_id: Str, code: Str, turn: Int, move: Move, now: Moment) {
  claim succeeds == may_play(old db, player_id, code, turn, move)
  claim if succeeds { saves_game(old db, db, code, move, now) }
  claim if succeeds { records_turn(old db, db, code, move) }
  claim if succeeds { spends_card(old db, db, player_id, code, move.card) }
  claim identical(db, State { ..old db, hotels: db.hotels, hands: db.hands, logbook: db.logbook })

  playing = access.in_game(db, player_id, code)
  var game = copy playing.game
  check_up_to_date(game, turn)

  if game.current != playing.seat { fail calls.forbidden("It isn't your turn.") }

  lucky = lucky_numbers(db, code, playing.hotel)
  spend_card(edit db, player_id, code, move.card)
  checked_out = game.play(move, lucky) catch illegal {
    fail calls.invalid(match illegal {
      :room_taken => "That card moves someone into that room. Choose an empty one."
      :room_needed => "Choose an empty room below ten for your new guest."
    })
  }

  db.hotels.put(code, Hotel { ..playing.hotel, game, stage_began: now })
  logbook.add(edit db, code, playing.seat, :played(move.card, move.room, checked_out))
}

pub fn check_up_to_date(game: Game, seen_turn: Int) {
  if game.turn != seen_turn {
    fail calls.invalid("The game has moved on. Take another look.")
  }
}

fn spend_card(edit db: State, player_id: Str, code: Str, card: Card) {
  spec key = (code, player_id)
  claim identical(db, State { ..old db, hands: db.hands })
  claim db.hands.differs_only_at(old db.hands, key)
  claim hand_rules.keeps_its_luck((old db).hands.row(key), db.hands.row(key))
  claim succeeds == (turn_spec.hand_of(old db, code, player_id)?.holds(card) == true)
  claim if succeeds { spends_card(old db, db, player_id, code, card) }

  var hand = access.own_hand(db, player_id, code) else panic("every player is dealt a hand")
  if not hand.play(card) { fail calls.invalid("You don't hold that card.") }
  db.hands.put((code, player_id), Private(player_id, hand))
}

fn lucky_numbers(db: State, code: Str, hotel: Hotel) -> List<List<LuckyNumber>> {
  claim result == turn_spec.lucky_by_seat(db, code, hotel)

  hotel.players.map(player => {
    hand = access.own_hand(db, player.id, code) else panic("every player is dealt a hand")
    hand.lucky.list()
  })
}

// The host starts the game by dealing everyone a hand.
import calls
import server/backend { After, Tx, User }
import server/private_rows { Private }
import ../share/house_rules { max_players }
import ./access
import ./game { Game, PlayerCount }
import ./hand { Hand, random_hand }
import ./lobby
import ./state { State }
import ./hotel { Hotel }
import ./turn_spec { hand_of }

// Every number of players divides this, so each of them is as likely to go first.
pub const lots = 60

// This draws enough for a full hotel, since only the transaction knows who has a seat. The tests'
// helpers/stacked_deal.tests answers these draws in this order, so change the two together.
export mutation deal(_user: User, code: Text) -> After<Deal, ()> {
  var hands = List<Hand>()
  for _ in 0..max_players { hands.push(random_hand()) }
  After(Deal { code, hands, lot: Random.below(lots) })
}

data Deal { code: Text, hands: List<Hand>, lot: Size }

Deal is backend.Change {
  fn save(self, _user: User, edit db: State, edit tx: Tx) {
    // Nothing of the hands is saved where other players could read it.
    claim identical(db, State { ..old db, hotels: db.hotels, hands: db.hands })
    claim db.hotels.differs_only_at(old db.hotels, @code)
    claim if succeeds {
      (old db).hotels.row(@code) is some(was)
        and PlayerCount.of(was.players.size) is some(seats)
        and db.hotels.row(@code)
          == Hotel { ..was, game: Game(seats, @lot % seats), stage_began: tx.now }
    }

    // Each seat gets the hand that was drawn for it, so nobody's own numbers tell them a rival's.
    claim if succeeds and db.hotels.row(@code) is some(dealt) {
      every seat in 0..dealt.players.size {
        hand_of(db, @code, dealt.players[seat].id) == @hands.get(seat)
      }
    }

    var hotel = access.as_host(db, tx.user_id, @code)
    lobby.check_not_dealt(hotel)
    count = PlayerCount.of(hotel.players.size)
      else fail calls.invalid("You need at least one other player.")

    for seat, player in hotel.players {
      invariant every earlier in 0..seat {
        hand_of(db, @code, hotel.players[earlier].id) == @hands.get(earlier)
      }

      db.hands.insert((@code, player.id), Private(player.id, @hands[seat]))
    }

    hotel.game = Game(count, first: @lot % count)
    hotel.stage_began = tx.now
    db.hotels.put(@code, hotel)
  }
}

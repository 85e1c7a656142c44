import server/scenarios { TestClient }
import ../share/cards { Card }
import ./hotel_view { GameView }
import ./main { play }
import ./helpers/accounts { joined }
import ./helpers/lobbies { gather, seen_by }
import ./helpers/stacked_deal { play_with_hands }

with scenarios

// Starts a game in which these people sit in this order, and returns its code.
pub fn start_game(people: [TestClient], name: Str = "The Ritz") -> Text {
  code = gather(people, name)
  people[0].send(Server.dealing.deal(code))
  code
}

pub fn game_seen_by(person: TestClient, code: Str) -> GameView {
  seen_by(person, code).game else panic("they aren't in a game")
}

test "the host deals once, and everyone gets three lucky numbers and three cards" {
  play(() => {
    (ann, bo) = (joined("ann"), joined("bo"))
    code = start_game([ann, bo])
    (anns, bos) = (game_seen_by(ann, code), game_seen_by(bo, code))
    expect anns.my_lucky.size == 3 and bos.my_cards.size == 3 and anns.my_lucky != bos.my_lucky
    expect ann.send(Server.dealing.deal(code)) fails e and e.message.contains("already begun")
    expect game_seen_by(ann, code) == anns
  })
}

test "only the host can deal, and not to themselves alone" {
  play(() => {
    (ann, bo) = (joined("ann"), joined("bo"))
    expect bo.send(Server.dealing.deal(gather([ann, bo]))) fails e and e.kind is :forbidden
    expect ann.send(Server.dealing.deal(gather([ann]))) fails e
      and e.message == "You need at least one other player."
  })
}

test "the seats are fixed by the deal, and a latecomer can't watch" {
  play(() => {
    (ann, bo, cy) = (joined("ann"), joined("bo"), joined("cy"))
    code = start_game([ann, bo])
    refused = [
      cy.post_call(Server.lobby.join(code)),
      bo.post_call(Server.lobby.leave(code)),
      ann.post_call(Server.lobby.remove(code, seen_by(ann, code).players[1].id)),
      ann.post_call(Server.lobby.close(code)),
    ]
    expect refused.all(reply => reply.contains("This game has already begun."))
    expect seen_by(cy, code).game is none
  })
}

test "any seat may go first" {
  play(() => {
    people = ["ann", "bo", "cy"].map(name => joined(name))
    first_seats = List.filled_by(20, _ => game_seen_by(people[0], start_game(people)).current)
    expect Set.of(first_seats).size == 3
  })
}

test "each seat gets the hand that was drawn for it" {
  hands = [
    Hand { lucky: [21, 34, 50], deck: Card.all },
    Hand { lucky: [22, 23, 34], deck: Card.all.reversed() },
  ]
  play_with_hands(hands, () => {
    people = [joined("ann"), joined("bo")]
    code = start_game(people)
    for seat, person in people {
      game = game_seen_by(person, code)
      expect game.my_lucky == hands[seat].lucky and game.my_cards == hands[seat].deck[..3]
      expect game.current == 0
    }
  })
}

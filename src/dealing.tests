import server/scenarios
import ../share/cards { Card }
import ./main { play }
import ./helpers/accounts { joined }
import ./helpers/lobbies { gather, seen_by }
import ./helpers/party { play_after, start_duel, start_game }

with scenarios

test "the host deals once, and everyone gets three lucky numbers and three cards" {
  play(() => {
    party = start_duel()
    (anns, bos) = (party.game(0), party.game(1))
    expect anns.my_lucky.size == 3 and bos.my_cards.size == 3 and anns.my_lucky != bos.my_lucky
    expect party.send(0, Server.dealing.deal(party.code)) fails e
      and e.message.contains("already begun")
    expect party.game(0) == anns
  })
}

test "only the host can deal, and not to themselves alone" {
  play(() => {
    (ann, bo) = (joined("ann"), joined("bo"))
    expect bo.send(Server.dealing.deal(gather([ann, bo]))) fails e and e.kind is :forbidden
    expect ann.send(Server.dealing.deal(gather([ann]))) fails e
      and e.message == "You need at least one other player."
  })
}

test "the seats are fixed by the deal, and a latecomer can't watch" {
  play(() => {
    (ann, bo, cy) = (joined("ann"), joined("bo"), joined("cy"))
    code = start_game([ann, bo]).code
    refused = [
      cy.post_call(Server.lobby.join(code)),
      bo.post_call(Server.lobby.leave(code)),
      ann.post_call(Server.lobby.remove(code, seen_by(ann, code).players[1].id)),
      ann.post_call(Server.lobby.close(code)),
    ]
    expect refused.all(reply => reply.contains("This game has already begun."))
    expect seen_by(cy, code).game is none
  })
}

test "any seat may go first" {
  play(() => {
    people = ["ann", "bo", "cy"].map(name => joined(name))
    first_seats = List.filled_by(20, _ => start_game(people).game().current)
    expect Set.of(first_seats).size == 3
  })
}

test "each seat gets the hand that was drawn for it" {
  hands = [
    Hand { lucky: [21, 34, 50], deck: Card.all },
    Hand { lucky: [22, 23, 34], deck: Card.all.reversed() },
  ]
  play_after(hands, [], party => {
    for seat in 0..2 {
      game = party.game(seat)
      expect game.my_lucky == hands[seat].lucky and game.my_cards == hands[seat].deck[..3]
      expect game.current == 0
    }
  })
}

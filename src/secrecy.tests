// The proofs are about one call at a time. This follows a whole game through the real server.
import server/scenarios { wait }
import server/two_worlds
import ../share/cards { Card }
import ../share/house_rules { CheckInRoom }
import ./absence
import ./dealing
import ./lobby
import ./rematch
import ./helpers/accounts { joined }
import ./helpers/lobbies { gather }
import ./helpers/party { Party, Turns }
import ./helpers/stacked_deal { hand_with, play_with_hands, restack }

test "a rival can't tell a player's unused lucky numbers or unplayed cards" with scenarios {
  set_time_limit(5m)
  is_played_out = each(false, true)
  anns = hand_with([21, 22, 23], [])
  bos = hand_with([24, 38, 47], [])
  bos_other = hand_with([21, 24, 40], [:double, :carousel, :next_door, :mirror])

  two_worlds.run(
    scene => play_with_hands([anns], scene),
    worlds => {
      (ann, bo) = (joined("ann"), joined("bo"))
      code = gather([ann, bo])
      _ = worlds.secretly_either(
        owner: bo,
        outsiders: [ann],
        () => {
          restack([anns, bos])
          ann.post_call(Server.dealing.deal(code))
        },
        () => {
          restack([anns, bos_other])
          ann.post_call(Server.dealing.deal(code))
        },
      )

      // Bo checks out of 24, and Ann's guest stops in 38, which is lucky for him in just one world.
      party = Party { code, players: [ann, bo] }
      turns: Turns = [(:next_door, 8), (:next_door, 2), (:elevator, 1), (:double, 1)]
      for turn in turns {
        pry(party)
        party.play([turn])
      }

      game = party.game(0)
      expect game.checked_out is [guest] and guest.is_in(24) and game.guests[0].is_in(38)
      if is_played_out {
        party.play([(:three_along, 1)])
        wait(3m)
        ann.send(Server.absence.skip(code, 6))
        party.resign(1)
        _ = ann.send(Server.rematch.play_again(code))
      }
    },
  )
}

// Ann looks at the game, and tries for each kind of refusal.
fn pry(party: Party) {
  (rival, code, game) = (party.players[0], party.code, party.game(0))
  expect rival.send(Server.lobby.leave(code)) fails _
  expect rival.send(Server.absence.skip(code, game.turn)) fails _
  expect rival.send(Server.turns.play(code, game.turn + 1, game.my_cards[0], 9)) fails _
  for card in Card.all {
    expect rival.send(Server.turns.play(code, game.turn, card, none)) fails _
    for guest in game.guests {
      taken = CheckInRoom.of(guest.moved_by(card).room.to_int() else continue) else continue
      expect rival.send(Server.turns.play(code, game.turn, card, taken)) fails _
    }
  }
}

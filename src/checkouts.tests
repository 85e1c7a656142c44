// One card can check out several guests, so a player can have three checkouts, and many can win.
import test_tabs { css }
import server/scenarios
import ../share/cards { Card }
import ./account { joined }
import ./dealing { start_game }
import ./stacked_deal { hand_with, play_with_hands }
import ./turns

with scenarios, test_tabs

test "a third checkout is counted and listed" {
  hands = [
    hand_with([21, 22, 23], [:next_door, :odd_rooms, :double, :three_along]),
    hand_with([47, 48, 49], [:next_door, :odd_rooms, :staircase]),
  ]
  play_with_hands(hands, () => {
    players = [joined("ann"), joined("bo")]
    code = start_game(players)
    for i, (card, room) in [
      (Card.next_door, 5),
      (Card.next_door, 1),
      (Card.odd_rooms, 3),
      (Card.odd_rooms, 2),
      (Card.double, 9),
      (Card.staircase, 3),
      (Card.three_along, 8),
    ] {
      players[i % 2].send(Server.turns.play(code, i + 1, card, room))
    }

    tab = players[0].open_tab("/hotels/{code}")
    expect tab.texts(css(".scores small")) == ["3 checkouts", "0 of 2 checkouts"]
    expect tab.texts(css(".finale h2")) == ["You checked out of 21, 23 and 22"]
  })
}

import ./game { game_with, with_guests }
import ./hand { Hand, random_hand }
import ./notebooks
import ./helpers/party { Turns }
import ./helpers/recorded { numbers_in, Recorded }
import ./helpers/sample_games { duel_hands, duel_opening, duel_sequel, trio_hands, trio_opening }

fn blank_notebooks() -> List<Notebook> { notebooks.of_game(game_with([]), []) }

test "a robot takes its own checkout, and not the card that would take a rival there" {
  game = game_with([(0, 12), (1, 14)])
  expect choose(game, [:elevator, :double, :mirror], [24, 41, 43], blank_notebooks())?.card
    == :double
}

test "a robot checks in where a lucky number is within reach" {
  // In two moves, only room 9 leads to 38, by the elevator and then a doubling.
  expect choose(game_with([]), [:mirror], [38], blank_notebooks())?.room == 9
}

// The card that a robot in the first seat plays after these turns.
fn card_after(hands: [Hand], turns: Turns, held: [Card]) -> Card? {
  recorded = Recorded(numbers_in(hands), turns)
  choose(recorded.game, held, hands[0].lucky, recorded.notebooks())?.card
}

test "a robot plays the safer card, unless that costs it a checkout" {
  duel = duel_opening + duel_sequel
  expect card_after(duel_hands(), duel, [:odd_rooms, :staircase, :mirror]) == :odd_rooms
  expect card_after(trio_hands(), trio_opening, [:odd_rooms, :elevator, :staircase]) == :staircase
  expect card_after(trio_hands(), trio_opening, [:odd_rooms, :elevator, :mirror]) == :elevator
}

// Seat 0 has no guests, so only the risks tell Double from Elevator. Each rival is given as their
// number of checkouts, and how many rooms are possible for them, counting down from 50.
fn safer_card(placed: [(Int, Int)], rivals: [(Int, Int)]) -> Card? {
  var known = List<Notebook>()
  for i, (used, possible) in rivals {
    known.push(Notebook {
      seat: i + 1,
      used: List.filled(used, LuckyNumber(21)),
      possible: List.filled_by(possible, below => LuckyNumber(50 - below)),
    })
  }

  held: List<Card> = each([:double, :elevator], [:elevator, :double])
  choose(with_guests(Game(3, first: 0), placed), held, [47, 48, 49], known)?.card
}

test "a robot fears a win more than a likelier checkout" {
  // Double has a 7% chance of a win. Elevator has none, but a 60% chance of a checkout.
  expect safer_card([(1, 11), (2, 40)], [(1, 29), (0, 5)]) == :elevator
}

test "a robot tells apart chances that round to the same percent" {
  // A checkout is 3 in 29 after Double, and 3 in 30 after Elevator.
  expect safer_card([(1, 11), (2, 40)], [(0, 29), (0, 30)]) == :elevator
}

test "robots only make legal moves, and their games have a winner" {
  count = each(2..7)
  for _ in 0..10 {
    var hands = List.filled_by(count, _ => random_hand())
    var recorded = Recorded(numbers_in(hands))
    while not recorded.game.is_over() {
      edit hand = hands[recorded.game.current]
      move = choose(recorded.game, hand.cards(), hand.lucky, recorded.notebooks())
        else panic("a hand has cards")
      expect hand.play(move.card)
      recorded.play(move)
    }

    expect not recorded.game.winners().is_empty()
  }
}

import ./game { game_with }
import ./hand { random_hand }

test "a robot takes its own checkout, and not the card that would take a rival there" {
  game = game_with([(0, 12), (1, 14)])
  expect choose(game, [:elevator, :double, :mirror], [24, 41, 43])?.card == :double
}

test "a robot checks in where a lucky number is within reach" {
  // In two moves, only room 9 leads to 38, by the elevator and then a doubling.
  expect choose(game_with([]), [:mirror], [38])?.room == 9
}

test "robots only make legal moves, and their games have a winner" {
  count = each(2..7)
  for _ in 0..10 {
    var game = Game(count, first: 0), hands = List.filled_by(count, _ => random_hand())
    lucky = hands.map(hand => hand.lucky.list())
    while not game.is_over() {
      edit hand = hands[game.current]
      move = choose(game, hand.cards(), hand.lucky) else panic("a hand has cards")
      expect hand.play(move.card)
      _ = game.play(move, lucky)
    }

    expect not game.winners().is_empty()
  }
}

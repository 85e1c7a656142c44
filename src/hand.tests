test "a deck has each card once, and any lucky number or first card can be dealt" {
  var numbers = Set<Int>(), first_cards = Set<Card>()
  for _ in 0..300 {
    hand = random_hand()
    expect hand.deck.sorted_by(card => Int(card)) == Card.all and hand.cards().size == 3
    for number in hand.lucky { numbers.add(number) }
    first_cards.add(hand.deck[0])
  }

  expect numbers.size == 30 and first_cards.size == 9
}

test "a played card comes back after the other six have been drawn" {
  var hand = Hand { lucky: [21, 22, 23], deck: Card.all }
  expect not hand.play(:double) and hand.play(:three_along)
  expect hand.cards() == [:next_door, :elevator, :double]
  for _ in 0..6 {
    expect not hand.cards().has(:three_along) and hand.play(hand.cards()[2])
  }

  expect hand.cards() == [:next_door, :elevator, :three_along]
}

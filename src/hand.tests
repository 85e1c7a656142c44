test "a deck has each card once, and any lucky number or first card can be dealt" {
  var numbers = Set<Int>(), first_cards = Set<Card>()
  for _ in 0..300 {
    hand = random_hand()
    expect hand.deck.sorted_by(card => Int(card)) == Card.all and hand.cards().size == 3
    for number in hand.lucky { numbers.add(number) }
    first_cards.add(hand.deck[0])
  }

  expect numbers.size == 30 and first_cards.size == 9
}

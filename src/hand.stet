// What one player is dealt, which nobody else may see.
import ../share/cards { Card }
import ../share/house_rules { highest_lucky, lowest_lucky, LuckyNumber }

const cards_held = 3

// Each player has their own deck, and holds the cards at its top.
pub data Hand { lucky: [LuckyNumber; 3], deck: List<Card> }
  where lucky[0] != lucky[1] and lucky[0] != lucky[2] and lucky[1] != lucky[2]

pub fn Hand.cards(self) -> List<Card> { @deck.first_items(cards_held).list() }

pub spec fn Hand.holds(self, card: Card) -> Bool {
  any i in 0..3 { @deck.get(i) == card }
}

// Whether this is `earlier`, with a card that it held moved to the bottom.
pub spec fn Hand.is_left_by(self, earlier: Hand, card: Card) -> Bool {
  position = earlier.deck.find(card) else return false
  position < 3 and @deck == earlier.deck.without(position) + [card] and @lucky == earlier.lucky
}

// Puts the card at the bottom of the deck, which draws the next. Returns false if it isn't held.
pub fn Hand.play(edit self, card: Card) -> Bool {
  claim result == (old self).holds(card)
  claim @lucky == old @lucky and is_permutation(@deck, old @deck)
  claim if result { @is_left_by(old self, card) } else { @deck == old @deck }

  position = @cards().find(card) else return false
  played = @deck.remove(position)
  @deck.push(played)
  true
}

// Each hand is drawn by itself, so one's own numbers say nothing about anyone else's.
//
// Scenes choose their hands by answering each draw that this and `shuffled` make, in order. So if
// you change how either draws, change helpers/stacked_deal.tests to match.
pub fn random_hand() -> Hand {
  var numbers = List<LuckyNumber>()
  for number in lowest_lucky..=highest_lucky { numbers.push(number) }
  drawn = shuffled(numbers)[..3].sorted()
  Hand { lucky: [drawn[0], drawn[1], drawn[2]], deck: shuffled(Card.all) }
}

// The shuffle in the module `random` can be predicted from what it has dealt.
fn shuffled<T: Copy>(items: [T]) -> List<T> {
  var mixed = List<T>()
  for item in items { mixed.insert(Random.below(mixed.size + 1), item) }
  mixed
}

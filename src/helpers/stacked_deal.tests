// Lets a scene choose what's dealt. The real main runs, but the shuffle gets the answers that are
// listed in the setting DRAWS in place of random ones. Those follow the exact draws of
// `dealing.deal`, `hand.random_hand` and `hand.shuffled`.
import json { Json }
import server/scenarios { start }
import ../../share/cards { Card }
import ../../share/house_rules { highest_lucky, lowest_lucky, LuckyNumber, max_players }
import ../dealing
import ../hand { Hand }
import ../main

// Like `main.play`, but every deal gives these hands in order of seat, and the host goes first.
pub fn play_with_hands(hands: [Hand], scene: fn()) {
  scenarios.run(stacked_main, settings: main.scene_settings() + [setting_for(hands)], scene)
}

// Restarts that server, so that later deals give these hands.
pub fn restack(hands: [Hand]) { start([setting_for(hands)]) }

// Its deck has these cards on top, and then the rest in their usual order.
pub fn hand_with(lucky: [LuckyNumber; 3], top: [Card]) -> Hand {
  Hand { lucky, deck: top + Card.all.filter(card => not top.has(card)) }
}

fn stacked_main() -> u8 {
  draws = json.try_decode<List<Draw>>(Env.get("DRAWS") else "") else panic("DRAWS is set")
  with Random = Dealer { draws } { main.main() }
}

data Draw is Json { choices: Int, answer: Int }

shared type Dealer { draws: List<Draw>, next: Int = 0 }

Dealer is Random {
  forward bytes

  fn below(edit self, n: Int) -> Int {
    draw = copy @draws[@next]
    if draw.choices != n { return Random.below(n) }  // This isn't the deal's.
    @next = (@next + 1) % @draws.size
    draw.answer
  }
}

fn setting_for(hands: [Hand]) -> Text {
  var draws = List<Draw>()
  for seat in 0..max_players {
    hand = hands[seat % hands.size]
    lucky = hand.lucky.map(number => number - lowest_lucky)
    unlucky = List.filled_by(highest_lucky - lowest_lucky + 1, i => i).filter(i => not lucky.has(i))
    draws += shuffle_into(lucky + unlucky) + shuffle_into(hand.deck.map(card => Int(card)))
  }

  first_player = Draw { choices: dealing.lots, answer: 0 }
  "DRAWS={json.encode(draws + [first_player])}"
}

// A shuffle puts each item somewhere among the earlier ones. `order` lists where each one began.
fn shuffle_into(order: [Int]) -> List<Draw> {
  List.filled_by(order.size, item => Draw {
    choices: item + 1,
    answer: order.filter(other => other <= item).find(item) else panic("every item is listed"),
  })
}

// Short games, whose notebooks, risks and near misses were worked out by hand.
import ../../share/cards { Card }
import ../../share/house_rules { LuckyNumber }
import ../hand { Hand }
import ./party { Turns }
import ./stacked_deal { hand_with }

// Ann plays Bo. After the opening she holds Odd rooms, Staircase and Carousel.
pub fn duel_hands(bos_numbers: [LuckyNumber; 3] = [27, 36, 49]) -> List<Hand> {
  anns_deck: List<Card> = [
    :next_door, :double, :three_along, :odd_rooms, :staircase, :carousel, :mirror,
  ]
  [
    hand_with([31, 37, 44], anns_deck),
    hand_with(bos_numbers, [:neighbors, :next_door, :elevator, :mirror]),
  ]
}

pub const duel_opening: Turns = [
  (:next_door, 5), (:neighbors, 7), (:double, 1), (:next_door, 9), (:three_along, 2),
  (:elevator, 3),
]

// Ann's Carousel checks Bo out of 27.
pub const duel_sequel: Turns = [(:carousel, 4), (:mirror, 1)]

// Ann plays Bo and Cy. After the opening she holds Odd rooms, Elevator and Staircase.
pub fn trio_hands() -> List<Hand> {
  [
    hand_with([31, 37, 44], [:next_door, :double, :odd_rooms, :elevator, :staircase]),
    hand_with([27, 36, 49], [:next_door, :three_along]),
    hand_with([22, 40, 50], [:next_door, :elevator]),
  ]
}

pub const trio_opening: Turns = [
  (:next_door, 5), (:next_door, 8), (:next_door, 2), (:double, 1), (:three_along, 3),
  (:elevator, 4),
]

// Ann plays Bo, and her guests keep landing next door to her numbers.
pub fn close_hands(bos_numbers: [LuckyNumber; 3] = [41, 45, 48]) -> List<Hand> {
  anns_deck: List<Card> = [:odd_rooms, :staircase, :carousel, :elevator, :three_along, :next_door]
  [
    hand_with([21, 31, 33], anns_deck),
    hand_with(bos_numbers, [:next_door, :carousel, :three_along, :neighbors, :staircase]),
  ]
}

// Her first near miss is on turn 6. She checks out on turn 9, and wins on turn 11.
pub const close_game: Turns = [
  (:odd_rooms, 8), (:next_door, 2), (:staircase, 6), (:carousel, 6), (:carousel, 7),
  (:three_along, 3), (:elevator, 2), (:neighbors, 2), (:three_along, 2), (:staircase, 1),
  (:next_door, 1),
]

// Ann plays Bo and Cy. After the opening, Odd rooms takes her guest from 26 to 51.
pub fn top_floor_hands() -> List<Hand> {
  [
    hand_with([38, 44, 50], [:next_door, :odd_rooms]),
    hand_with([28, 41, 47], [:elevator, :odd_rooms]),
    hand_with([25, 36, 46], [:double]),
  ]
}

pub const top_floor_opening: Turns = [(:next_door, 3), (:elevator, 1), (:double, 1)]

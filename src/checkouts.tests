// One card can check out several guests, so a player can have three checkouts, and many can win.
import test_tabs { css }
import server/scenarios { becomes_true }
import ../share/cards { Card }
import ../share/house_rules { LuckyNumber }
import ./helpers/pages { in_words }
import ./helpers/party { Party, play_after, Turns }
import ./helpers/stacked_deal { hand_with }

with scenarios, test_tabs

test "a third checkout is counted and listed" {
  hands = [
    hand_with([21, 22, 23], [:next_door, :odd_rooms, :double, :three_along]),
    hand_with([47, 48, 49], [:next_door, :odd_rooms, :staircase]),
  ]
  turns: Turns = [
    (:next_door, 5), (:next_door, 1), (:odd_rooms, 3), (:odd_rooms, 2), (:double, 9),
    (:staircase, 3), (:three_along, 8),
  ]
  play_after(hands, turns, party => {
    tab = party.tab(0)
    expect tab.texts(css(".scores small")) == ["3 checkouts", "0 of 2 checkouts"]
    expect tab.texts(css(".finale h2")) == ["You checked out of 21, 23 and 22"]
  })
}

// ## Any number of checkouts for each of four players

const names: List<Text> = ["Ann", "Bo", "Cy", "Di"]

// After these turns, Bo's Double takes each seat's first three guests to `destinations`. None of
// them has been in those rooms before, and no guest is ever in the `unreached` ones.
const opening: Turns = [
  (:neighbors, 7), (:neighbors, 1), (:neighbors, 6), (:neighbors, 3),
  (:mirror, 5), (:mirror, 9), (:mirror, 4), (:mirror, 4),
  (:next_door, 1), (:next_door, 1), (:next_door, 5), (:next_door, 2),
  (:elevator, 1),
]

const destinations: [[LuckyNumber; 3]; 4] = [[44, 40, 28], [30, 46, 26], [38, 42, 32], [34, 36, 24]]
const unreached: [LuckyNumber; 3] = [45, 47, 49]

type Checkouts = Int where 0 <= it <= 3

// Runs a scene just before Bo's Double, which will give each seat that many checkouts.
fn play_until_double(counts: [Checkouts; 4], scene: fn(Party)) {
  hands = List.filled_by(4, seat => {
    lucky = destinations[seat][..counts[seat]] + unreached[counts[seat]..]
    top: List<Card> = [:neighbors, :mirror, :next_door, if seat == 0 { :elevator } else { :double }]
    hand_with([lucky[0], lucky[1], lucky[2]], top)
  })

  play_after(hands, opening, scene)
}

// Reads Bo's page before and after the Double.
fn expect_to_read_properly(counts: [Checkouts; 4]) {
  rooms = List.filled_by(4, seat => destinations[seat][..counts[seat]].map(room => "{room}"))
  by_count = ["0 of 2 checkouts", "1 of 2 checkouts", "2 of 2 checkouts", "3 checkouts"]
  var scores = List.filled_by(4, seat => Text(by_count[counts[seat]]))

  // Unless Bo's guest checks out of 46, it's next door to his 47.
  if counts[1] < 2 { scores[1] += ", 1 near miss" }
  winners = [0, 1, 2, 3].filter(seat => counts[seat] >= 2)
  rivals = winners.filter(seat => seat != 1).map(seat => names[seat])
  headline = match (winners.has(1), rivals.size) {
    (true, 0) => "You win!"
    (true, _) => "You share the win with {in_words(rivals)}"
    (false, 0) => "Cy's turn"
    (false, 1) => "{rivals[0]} wins"
    (false, _) => "{in_words(rivals)} share the win"
  }

  play_until_double(counts, party => {
    tab = party.tab(1)
    hint = tab.texts(css("[data-card=double] .reaches")).join("")
    expect hint == if rooms[1].is_empty() { "" } else { "Reaches {in_words(rooms[1])}" }

    party.play([(:double, 8)])
    expect becomes_true(2s, () => not tab.is_visible("Your turn"))
    expect tab.texts(css("h1")) == [headline]
    expect tab.texts(css(".scores small")) == scores
    expect tab.texts(css(".finale h2")) == winners.map(seat => {
      "{["Ann", "You", "Cy", "Di"][seat]} checked out of {in_words(rooms[seat])}"
    })

    tab.visit("/")
    expect tab.texts(css(".listing .badge")) == [headline]
    expect tab.count(css(".listing .badge.success")) == if winners.has(1) { 1 } else { 0 }
  })
}

test "every hint, score and result reads properly" (counts: [Checkouts; 4]) {
  set_time_limit(3m)
  expect_to_read_properly(counts)
}

test "one card gives everyone three checkouts" { expect_to_read_properly([3, 3, 3, 3]) }

test "three people share a win, even if one of them has three checkouts" {
  play_until_double([1, 2, each(2, 3), 2], party => {
    party.play([(:double, 8)])
    expect party.tab(0).is_visible("Bo, Cy and Di share the win")
    expect party.tab(1).is_visible("You share the win with Cy and Di")
  })
}

import server/scenarios { kill, start }
import ./helpers/party { Party, play_after, Turns }
import ./helpers/recorded { drawn_numbers, Recorded, Step }
import ./helpers/sample_games { close_game, close_hands, top_floor_hands, top_floor_opening }

fn sent_to(party: Party, seat: Seat) -> List<NearMiss> { copy party.game(seat).my_near_misses }

const anns_near_misses: List<NearMiss> = [
  NearMiss { entry: 6, room: 20, next_to: [21] },
  NearMiss { entry: 7, room: 20, next_to: [21] },
  NearMiss { entry: 7, room: 30, next_to: [31] },
  NearMiss { entry: 9, room: 32, next_to: [31, 33] },
  NearMiss { entry: 10, room: 32, next_to: [31, 33] },
]

test "a player is sent their own near misses after each turn, and not a rival's" with scenarios {
  play_after(close_hands(), [], party => {
    for i, turn in close_game {
      party.play([turn])
      expect sent_to(party, 0) == anns_near_misses.filter(miss => miss.entry <= i + 1)
      expect sent_to(party, 1) == []
    }
  })
}

test "skips add no near miss, and neither they nor a restart lose one" with scenarios {
  play_after(close_hands(), close_game[..9], party => {
    party.skip(46)
    kill()
    start([])
    expect sent_to(party, 0) == anns_near_misses[..4]
  })
}

test "room 51 is a near miss, unless the guest's owner has resigned" with scenarios {
  has_resigned = each(false, true)
  play_after(top_floor_hands(), top_floor_opening, party => {
    if has_resigned { party.resign(0) }
    party.play([(:odd_rooms, 2)])
    expect party.game(0).guests[0].is_in(51)
    expect sent_to(party, 0)
      == if has_resigned { [] } else { [NearMiss { entry: 4, room: 51, next_to: [50] }] }
  })
}

// ## Without a server

// Seat 0 has these numbers, and plays against a rival who has none.
fn near_misses_after(lucky: [LuckyNumber], turns: Turns) -> List<NearMiss> {
  of_player(0, lucky, Recorded([lucky.list(), []], turns).entries)
}

test "a guest who checks out has no near miss, but a later one in that room can" {
  turns: Turns = [(:mirror, 1), (:elevator, 2), (:elevator, 1), (:elevator, 3), (:elevator, 4)]
  expect near_misses_after([21, 22, 50], turns[..3]) == []
  expect near_misses_after([21, 22, 50], turns) == [NearMiss { entry: 5, room: 21, next_to: [22] }]
}

// The last card takes the player's guests to 29 and 30.
test "a number that the same card uses gives no near miss" {
  turns: Turns = [
    (:mirror, 9), (:next_door, 5), (:neighbors, 8), (:next_door, 1), (:elevator, 1), (:elevator, 2),
  ]
  expect near_misses_after([29, 40, 50], turns) == []
  expect near_misses_after([31, 40, 50], turns) == [NearMiss { entry: 6, room: 30, next_to: [31] }]
}

// The model looks at the real game after each card, and never at the logbook.
test "near misses match a plain model" (steps: [Step; 40], dealt: [LuckyNumber; 9]) {
  lucky = drawn_numbers(dealt, spares: [50, 21, 23])
  var recorded = Recorded(lucky), expected = List.filled(3, List<NearMiss>())
  recorded.take_steps(steps, resigns_one_in: 37, so_far => {
    game = so_far.game
    placed = game.guests.map(guest => (guest.room.to_int() else never, guest.seat))
    for (room, seat) in placed.sorted() {
      next_to = lucky[seat].sorted().filter(number => {
        (room - number).abs() == 1
          and not game.checked_out.any(guest => guest.seat == seat and guest.is_in(number))
      })

      if next_to.is_empty() or game.resigned.has(seat) { continue }
      expected[seat].push(NearMiss { entry: so_far.entries.size, room, next_to })
    }
  })

  for seat in 0..3 {
    expect of_player(seat, lucky[seat], recorded.entries) == expected[seat]
  }
}

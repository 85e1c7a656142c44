import server/scenarios { kill, start }
import ../share/notebook { Mark }
import ./hotel_view
import ./helpers/accounts { joined }
import ./helpers/party { Party, play_after, Turns }
import ./helpers/recorded { drawn_numbers, Recorded, Step }
import ./helpers/sample_games { duel_hands, duel_opening, duel_sequel, trio_hands, trio_opening }

fn marked(notebook: Notebook, mark: Mark) -> List<Int> {
  List.filled_by(70, room => room).filter(room => notebook.mark(room) == mark)
}

// Every player has to be sent this notebook for that seat.
fn expect_notebook(party: Party, seat: Seat, used: [Int], ruled_out: [Int], possible: Int) {
  for reader in 0..party.players.size {
    notebook = copy party.game(reader).notebooks[seat]
    expect marked(notebook, :used) == used and marked(notebook, :ruled_out) == ruled_out
    expect notebook.seat == seat and notebook.possible.size == possible
  }
}

test "a notebook covers the whole game, and is sent only to its players" with scenarios {
  play_after(duel_hands(), [], party => {
    for seat in 0..2 {
      expect_notebook(party, seat, used: [], ruled_out: [], possible: 30)
    }

    party.play(duel_opening)
    expect_notebook(party, 0, used: [], ruled_out: [26], possible: 29)
    expect_notebook(party, 1, used: [], ruled_out: [22, 28], possible: 28)
    party.play(duel_sequel)
    expect_notebook(party, 1, used: [27], ruled_out: [21, 22, 28, 30], possible: 25)

    before = party.game(0)
    party.skip(46)
    kill()
    start([])
    after = party.game(0)
    expect after.logbook.all(entry => entry.event is :skipped)
    expect after.notebooks == before.notebooks
    expect joined("mal").send(Server.hotel_view.get(party.code)).game is none
  })
}

test "only a player's own guests rule a room out, and only until they resign" with scenarios {
  play_after(trio_hands(), trio_opening, party => {
    expect_notebook(party, 0, used: [], ruled_out: [27], possible: 29)
    expect_notebook(party, 1, used: [], ruled_out: [21, 31], possible: 28)
    expect_notebook(party, 2, used: [], ruled_out: [], possible: 30)

    party.resign(2)
    party.play([(:odd_rooms, 2)])
    guests = party.game(0).guests
    expect guests.any(guest => guest.seat == 2 and guest.is_in(33))
    expect_notebook(party, 1, used: [], ruled_out: [21, 25, 31], possible: 27)
    expect_notebook(party, 2, used: [], ruled_out: [], possible: 30)

    // What was ruled out before a resignation stays so, and this one ends the game.
    party.resign(1)
    expect_notebook(party, 1, used: [], ruled_out: [21, 25, 31], possible: 27)
  })
}

// ## Without a server

test "a guest who comes back down from room 60 rules out room 50" {
  turns: Turns = [(:mirror, 5), (:elevator, 5), (:double, 5), (:double, 5), (:staircase, 5)]
  expect marked(Recorded([[], []], turns).notebooks()[0], :ruled_out) == [30, 50]
}

// The model looks at the real game after each turn, and never at the logbook.
test "notebooks match a plain model" (steps: [Step; 48], dealt: [LuckyNumber; 12]) {
  lucky = drawn_numbers(dealt, spares: [48, 49, 50])
  var recorded = Recorded(lucky), seen = List<Guest>()
  recorded.take_steps(steps, resigns_one_in: 23, so_far => {
    game = so_far.game
    seen += game.guests.filter(guest => not game.resigned.has(guest.seat))
    for seat, notebook in so_far.notebooks() {
      for room in 21..=50 {
        is_used = game.checked_out.any(guest => guest.seat == seat and guest.is_in(room))
        was_seen = seen.any(guest => guest.seat == seat and guest.is_in(room))
        mark: Mark = if is_used { :used } else if was_seen { :ruled_out } else { :possible }
        expect notebook.mark(room) == mark
      }

      expect lucky[seat].all(number => notebook.mark(number) != :ruled_out)
    }
  })
}

import test_tabs { css }
import server/private_rows { Private }
import server/scenarios { becomes_true, kill, start, wait }
import ./hand { Hand }
import ./hotel { Hotel }
import ./lobby
import ./main { play }
import ./helpers/accounts { joined }
import ./helpers/lobbies { gather, seen_by }
import ./helpers/party { start_with_robots }
import ./helpers/recorded { numbers_in, Recorded }
import ./helpers/rows { lobby_with }
import ./helpers/sample_games { duel_hands, duel_opening, duel_sequel }

with scenarios

test "only the host adds robots, which have their own names and need a free seat" {
  play(() => {
    (ann, bo) = (joined("ann"), joined("bo"))
    code = gather([ann, bo])
    adding = Server.lobby.add_robot(code)
    expect bo.send(adding) fails e and e.kind is :forbidden
    for _ in 0..4 { ann.send(adding) }
    expect ann.send(adding) fails e and e.message == "Every seat is taken."
    ann.send(Server.lobby.remove(code, seen_by(ann, code).players[2].id))
    ann.send(adding)
    expect seen_by(ann, code).players[2..].map(player => player.name)
      == ["Noether", "Gödel", "Germain", "Cantor"]
  })
}

test "robots play until it's a person's turn, even across a restart" {
  play(() => {
    party = start_with_robots(joined("ann"), 2)
    wait(1m)
    turn = party.game().turn
    party.play_plainly(0)
    expect party.play_plainly(0) fails e and e.message == "It isn't your turn."
    kill()
    start([])
    wait(1h)
    expect party.game().turn == turn + 3 and party.game().current == 0
  })
}

test "a robot goes by the whole of the saved logbook" {
  var db = State {}
  recorded = Recorded(numbers_in(duel_hands()), duel_opening + duel_sequel)
  for entry in recorded.entries { logbook.add(edit db, "ritz", entry.seat, entry.event) }
  for i in 0..46 { logbook.add(edit db, "ritz", i % 2, :skipped) }
  db.hotels.insert("ritz", Hotel { ..lobby_with(["zeno", "bo"]), game: recorded.game })

  // Both cards take Bo's guest to a room that could be lucky, but Mirror's was ruled out long ago.
  hand = Hand { lucky: [31, 37, 44], deck: [:staircase, :mirror] }
  db.hands.insert(("ritz", "zeno"), Private("zeno", hand))
  expect choose_move(db, "ritz").card == :mirror
}

test "someone alone plays a whole game against a robot" with test_tabs {
  set_time_limit(2m)
  play(() => {
    tab = joined("ann").open_tab("/")
    tab.click("Open the doors")
    expect tab.is_disabled("Deal the lucky numbers")
    tab.click("Add a robot")
    wait(1s)
    tab.click("Deal the lucky numbers")
    while becomes_true(10s, () => tab.is_visible("Your turn")) {
      wait(1s)
      tab.click(css(".playing-card:first-child"))
      tab.click(css(".vacancy:last-of-type"))
      tab.click("Ring the bell")
    }

    has_won = tab.count(css("li.seat-0 .key.used")) >= 2
    expect tab.is_visible(if has_won { "You win!" } else { "Cantor wins" })
  })
}

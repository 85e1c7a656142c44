import test_tabs { css }
import server/scenarios { TestClient, becomes_true, kill, start, wait }
import ./account { joined }
import ./dealing { game_seen_by }
import ./lobby { gather, seen_by }
import ./main { play }
import ./turns { plain_move }

with scenarios

pub fn start_with_robots(host: TestClient, count: Int) -> Text {
  code = gather([host])
  for _ in 0..count { host.send(Server.lobby.add_robot(code)) }
  host.send(Server.dealing.deal(code))
  code
}

test "only the host adds robots, which have their own names and need a free seat" {
  play(() => {
    (ann, bo) = (joined("ann"), joined("bo"))
    code = gather([ann, bo])
    adding = Server.lobby.add_robot(code)
    expect bo.send(adding) fails e and e.kind is :forbidden
    for _ in 0..4 { ann.send(adding) }
    expect ann.send(adding) fails e and e.message == "Every seat is taken."
    ann.send(Server.lobby.remove(code, seen_by(ann, code).players[2].id))
    ann.send(adding)
    expect seen_by(ann, code).players[2..].map(player => player.name)
      == ["Noether", "Gödel", "Germain", "Cantor"]
  })
}

test "robots play until it's a person's turn, even across a restart" {
  play(() => {
    ann = joined("ann")
    code = start_with_robots(ann, 2)
    wait(1m)
    turn = game_seen_by(ann, code).turn
    ann.send(plain_move(ann, code))
    expect ann.send(plain_move(ann, code)) fails e and e.message == "It isn't your turn."
    kill()
    start([])
    wait(1h)
    expect game_seen_by(ann, code).turn == turn + 3 and game_seen_by(ann, code).current == 0
  })
}

test "someone alone plays a whole game against a robot" with test_tabs {
  set_time_limit(2m)
  play(() => {
    tab = joined("ann").open_tab("/")
    tab.click("Open the doors")
    expect tab.is_disabled("Deal the lucky numbers")
    tab.click("Add a robot")
    wait(1s)
    tab.click("Deal the lucky numbers")
    while becomes_true(10s, () => tab.is_visible("Your turn")) {
      wait(1s)
      tab.click(css(".playing-card:first-child"))
      tab.click(css(".vacancy:last-of-type"))
      tab.click("Ring the bell")
    }

    has_won = tab.count(css("li.seat-0 .key.used")) >= 2
    expect tab.is_visible(if has_won { "You win!" } else { "Cantor wins" })
  })
}

// Someone whom the host removes stays out of that hotel, until the host lets them back in.
import tasks
import test_tabs { css }
import server/saved_state
import server/scenarios { TestClient, becomes_true, kill, start, wait }
import ./absence
import ./dealing
import ./hotels
import ./lobby
import ./main { play }
import ./rematch
import ./state { State }
import ./helpers/accounts { joined }
import ./helpers/lobbies { gather, hotel_tab, names, remove, seen_by }
import ./helpers/party { start_game }
import ./helpers/rows { lobby_with }

with scenarios

const refusal = "The host removed you from this hotel."

fn finished_game(people: [TestClient]) -> Text {
  party = start_game(people)
  for seat in 1..people.size { party.resign(seat) }
  party.code
}

test "someone who was removed can't sit down again, even after a restart" with test_tabs {
  play(() => {
    (ann, bo, cy) = (joined("ann"), joined("bo"), joined("cy"))
    code = gather([ann, bo, cy])
    tab = hotel_tab(cy, code)
    _ = remove(ann, code, "cy")
    expect becomes_true(2s, () => tab.is_visible(refusal))
    expect not tab.is_visible("Take a seat")
    expect cy.send(Server.lobby.join(code)) fails e and e.message == refusal

    kill()
    start([])
    expect cy.send(Server.lobby.join(code)) fails e and e.message == refusal
    ann.send(Server.dealing.deal(code))
    expect names(ann, code) == ["ann", "bo"]
    tab.reload()
    expect tab.is_visible(refusal)
  })
}

test "someone who was removed isn't invited, until they're let back in" with test_tabs {
  play(() => {
    (ann, bo) = (joined("ann"), joined("bo"))
    code = gather([ann, bo])
    id = remove(ann, code, "bo")
    tab = hotel_tab(bo, code)
    expect tab.is_visible(refusal) and tab.count(css(".marquee .eyebrow")) == 0
    ann.send(Server.lobby.let_back_in(code, id))
    expect becomes_true(2s, () => tab.is_visible("You're invited to"))
  })
}

// No mutation changes a member's name yet, so this edits the State.
test "removal goes by the account, and not by its name" {
  var db = State {}
  db.hotels.insert("ritz", lobby_with(["ann"], removed: ["cy"]))
  db.names.put("cy", "Cyrus")
  db.names.put("namesake", "Cy")
  expect lobby.take_seat(edit db, saved_state.fake_tx("cy", Moment.epoch()), "ritz") fails e
    and e.message == refusal
  lobby.take_seat(edit db, saved_state.fake_tx("namesake", Moment.epoch()), "ritz")
  expect db.hotels.get("ritz")?.players.map(player => player.id) == ["ann", "namesake"]
}

test "someone who was removed from a rematch can't ask their way back into it" with test_tabs {
  play(() => {
    (ann, bo, cy) = (joined("ann"), joined("bo"), joined("cy"))
    code = finished_game([ann, bo, cy])
    again = Server.rematch.play_again(code)
    next = ann.send(again)
    expect cy.send(again) == next
    _ = remove(ann, next, "cy")
    expect cy.send(again) fails e and e.message == refusal
    (bos, cys) = (hotel_tab(bo, code), hotel_tab(cy, code))
    cys.click("Join ann's rematch")
    expect cys.is_visible(refusal) and cys.address() == "/hotels/{code}"
    expect names(ann, next) == ["ann"] and cy.send(Server.hotels.mine()).current.is_empty()

    bos.click("Join ann's rematch")
    expect bos.texts(css("li strong")) == ["ann", "bo"]
    ann.send(each(Server.dealing.deal(next), Server.lobby.close(next)))
    expect becomes_true(2s, () => cys.is_visible("Play again"))
    cys.click("Play again")
    expect cys.texts(css("li strong")) == ["cy"] and cys.is_visible("Close the hotel")
  })
}

test "removal covers one hotel, and neither the host's next nor its rematch" {
  play(() => {
    (ann, bo, cy) = (joined("ann"), joined("bo"), joined("cy"))
    code = gather([ann, bo, cy])
    _ = remove(ann, code, "cy")
    expect names(ann, gather([ann, cy])) == ["ann", "cy"]

    ann.send(Server.dealing.deal(code))
    bo.send(Server.absence.resign(code))
    next = ann.send(Server.rematch.play_again(code))
    cy.send(Server.lobby.join(next))
    expect names(ann, next) == ["ann", "cy"]
  })
}

test "someone who was removed is told so, and not to make room or wait for a seat" {
  play(() => {
    (ann, cy) = (joined("ann"), joined("cy"))
    code = gather([ann, cy])
    _ = remove(ann, code, "cy")
    for _ in 0..5 { ann.send(Server.lobby.add_robot(code)) }
    for _ in 0..20 { _ = gather([cy]) }
    expect cy.send(Server.lobby.join(code)) fails e and e.message == refusal
  })
}

test "someone who asks for a seat at the moment of the deal isn't dealt in" {
  set_time_limit(2m)
  play(() => {
    (ann, bo, cy) = (joined("ann"), joined("bo"), joined("cy"))
    code = gather([ann, bo, cy])
    _ = remove(ann, code, "cy")
    requests = [(cy, Server.lobby.join(code)), (ann, Server.dealing.deal(code))]
    first = each(0, 1)
    simulate(only: [], () => {
      replies = tasks.map_index(2, i => {
        (person, call) = requests[(first + i) % 2]
        person.post_call(call)
      })

      expect replies[first].contains(refusal)
    })

    expect names(ann, code) == ["ann", "bo"] and seen_by(ann, code).is_dealt
  })
}

test "just the host sees who was removed, and lets them back in, which seats nobody"
    with test_tabs {
  play(() => {
    (ann, bo, cy) = (joined("ann"), joined("bo"), joined("cy"))
    code = gather([ann, bo, cy])
    letting_in = Server.lobby.let_back_in(code, remove(ann, code, "cy"))
    (anns, bos, cys) = (hotel_tab(ann, code), hotel_tab(bo, code), hotel_tab(cy, code))
    expect anns.texts(css(".removed li div")) == ["cy"]
    expect anns.texts(css(".removed button")) == ["Let back in"]
    for (other, tab) in [(bo, bos), (cy, cys)] {
      expect seen_by(other, code).removed.is_empty() and not tab.screen().contains("Let back in")
      expect other.send(letting_in) fails e and e.kind is :forbidden
    }

    anns.click("Let back in: cy")
    expect not anns.is_visible("Removed") and anns.texts(css("li strong")) == ["ann", "bo"]
    expect becomes_true(2s, () => cys.is_visible("Take a seat"))
    wait(1s)
    cys.click("Take a seat")
    expect names(ann, code) == ["ann", "bo", "cy"]
  })
}

test "after the deal, nobody is listed or can be let back in" {
  play(() => {
    (ann, bo, cy) = (joined("ann"), joined("bo"), joined("cy"))
    code = gather([ann, bo, cy])
    letting_in = Server.lobby.let_back_in(code, remove(ann, code, "cy"))
    ann.send(Server.dealing.deal(code))
    expect ann.send(letting_in) fails e and e.message == "This game has already begun."
    expect seen_by(ann, code).removed.is_empty() and seen_by(cy, code).am_removed
  })
}

test "neither someone who gave up their seat nor a robot is kept out" {
  play(() => {
    (ann, bo) = (joined("ann"), joined("bo"))
    code = gather([ann, bo])
    late_removal = Server.lobby.remove(code, seen_by(ann, code).players[1].id)
    for (person, call, seated) in [
      (bo, Server.lobby.leave(code), "ann"),
      (ann, late_removal, "ann"),
      (bo, Server.lobby.join(code), "ann bo"),
      (ann, Server.lobby.add_robot(code), "ann bo Cantor"),
      (ann, Server.lobby.remove(code, "robot:Cantor"), "ann bo"),
      (ann, Server.lobby.add_robot(code), "ann bo Cantor"),
    ] {
      person.send(call)
      expect names(ann, code).join(" ") == seated and seen_by(ann, code).removed.is_empty()
    }
  })
}

// ## Against a plain model

// Ann is the host, and each Friend is a place in `people`.
type Friend = Int where 1 <= it <= 3

type LobbyStep =
  | join(Friend)
  | leave(Friend)
  | remove(Friend)
  | let_back_in(Friend)
  | add_and_remove_robot

test "a lobby agrees with a plain model, whoever comes and goes" (steps: [LobbyStep; 16]) {
  set_time_limit(3m)
  play(() => {
    everyone: List<Text> = ["ann", "bo", "cy", "di"]
    people = everyone.map(name => joined(name))
    (ann, code) = (people[0], gather(people))
    ids = seen_by(ann, code).players.map(player => player.id)
    var seated = copy everyone, kept_out = List<Text>()
    for step in steps {
      match step {
        :join(i) => {
          reply = people[i].post_call(Server.lobby.join(code))
          expect reply.contains(refusal) == kept_out.has(everyone[i])
          if not kept_out.has(everyone[i]) and not seated.has(everyone[i]) {
            seated.push(everyone[i])
          }
        }
        :leave(i) => {
          _ = people[i].post_call(Server.lobby.leave(code))
          seated.retain(name => name != everyone[i])
        }
        :remove(i) => {
          ann.send(Server.lobby.remove(code, ids[i]))
          if seated.has(everyone[i]) { kept_out.push(everyone[i]) }
          seated.retain(name => name != everyone[i])
        }
        :let_back_in(i) => {
          ann.send(Server.lobby.let_back_in(code, ids[i]))
          kept_out.retain(name => name != everyone[i])
        }
        :add_and_remove_robot => {
          ann.send(Server.lobby.add_robot(code))
          _ = remove(ann, code, "Cantor")
        }
      }

      view = seen_by(ann, code)
      expect view.players.map(player => Text(player.name)) == seated
      expect view.removed.map(person => Text(person.name)) == kept_out
    }
  })
}

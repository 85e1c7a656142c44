// Someone whom the host removes stays out of that hotel.
import server/scenarios { TestClient }
import ./absence
import ./account { joined }
import ./dealing { start_game }
import ./lobby { gather, names, seen_by }
import ./main { play }
import ./rematch
import ./hotels

with scenarios

const refusal = "The host removed you from this hotel."

// Returns the id of the player who is removed.
fn remove(host: TestClient, code: Str, name: Str) -> Text {
  players = seen_by(host, code).players
  player = players.first_where(it => it.name == name) else panic("they have a seat")
  host.send(Server.lobby.remove(code, player.id))
  player.id
}

fn finished_game(people: [TestClient]) -> Text {
  code = start_game(people)
  for friend in people[1..] { friend.send(Server.absence.resign(code)) }
  code
}

test "someone who was removed can't sit down again before the deal" {
  play(() => {
    (ann, bo, cy) = (joined("ann"), joined("bo"), joined("cy"))
    code = gather([ann, bo, cy])
    _ = remove(ann, code, "cy")
    expect cy.send(Server.lobby.join(code)) fails e and e.message == refusal
    ann.send(Server.dealing.deal(code))
    expect names(ann, code) == ["ann", "bo"]
  })
}

test "someone who was removed from a rematch can't ask their way back into it" {
  play(() => {
    (ann, bo, cy) = (joined("ann"), joined("bo"), joined("cy"))
    again = Server.rematch.play_again(finished_game([ann, bo, cy]))
    next = ann.send(again)
    expect cy.send(again) == next
    _ = remove(ann, next, "cy")
    expect cy.send(again) fails e and e.message == refusal
    expect names(ann, next) == ["ann"] and cy.send(Server.hotels.mine()).current.is_empty()
  })
}

import server/access_test { Customer }
import server/request_search
import server/scenarios { TestClient, anonymous }
import server/two_worlds
import ./absence
import ./lobby
import ./main { play }
import ./people
import ./rematch
import ./turns
import ./helpers/accounts { invited, joined, signed_in }
import ./helpers/lobbies { gather, remove, seen_by }
import ./helpers/party { start_duel, start_game }
import ./helpers/stacked_deal { hand_with, play_with_hands }

// This fails if a user can see or change what's another's, or use what's only for staff. It finds
// each export by itself.
test "each route keeps users apart" with scenarios {
  set_time_limit(5m)
  access_test.run(play_with_same_deals, set_up_users, [
    :shared("/_calls/account/join"),
    :shared("/_calls/reset/*"),
    // A hotel's code is an invitation, which works for whoever has it.
    :shared_input("/_calls/hotel_view/get /_calls/lobby/join", "code"),
  ])
}

// The proofs say nothing about a call that panics, so this looks for one. It has only a few seeds,
// since the usual 128 would add five minutes to the gate.
test "no request panics or gets a 500" with scenarios {
  set_time_limit(5m)
  seed = request_search.Seed(each(0..4))
  request_search.run(play_with_same_deals, seed, set_up_users)
}

// A call that worked is replayed on other servers, so each has to deal the same cards.
fn play_with_same_deals(scene: fn()) { play_with_hands([hand_with([21, 22, 24], [])], scene) }

// The test above lets a `:shared` route send anything. This one plays a scene twice, changing only
// a secret, and fails if any route then sends an outsider something different.
test "only staff can tell what a member's email address is" with scenarios {
  set_time_limit(5m)
  two_worlds.run(play, worlds => {
    (admin, (bo, _)) = (signed_in("admin"), invited("bo"))
    _ = worlds.secretly_either(
      owner: admin,
      outsiders: [bo, anonymous()],
      () => admin.post_call(Server.people.invite("Ann", "ann@example.com", :member)),
      () => admin.post_call(Server.people.invite("Ann", "amy@example.com", :member)),
    )
  })
}

test "neither an admin nor someone with the code can follow a game" with scenarios {
  set_time_limit(5m)
  two_worlds.run(play, worlds => {
    party = start_duel()
    (first, second) = party.next_to_play()
    card = party.game(first).my_cards[0]
    outsiders = [joined("mal"), signed_in("admin"), anonymous()]
    _ = worlds.secretly_either(
      owner: party.players[second],
      outsiders: outsiders,
      () => party.players[first].post_call(Server.turns.play(party.code, 1, card, 3)),
      () => party.players[first].post_call(Server.absence.resign(party.code)),
    )

    for outsider in outsiders {
      _ = outsider.post_call(Server.turns.play(party.code, 2, card, 3))
      _ = outsider.post_call(Server.absence.skip(party.code, 2))
      _ = outsider.post_call(Server.lobby.leave(party.code))
    }
  })
}

test "no other player or outsider can tell whether someone was removed or left" with scenarios {
  set_time_limit(5m)
  two_worlds.run(play, worlds => {
    (ann, bo, cy) = (joined("ann"), joined("bo"), joined("cy"))
    code = gather([ann, bo, cy])
    id = copy seen_by(ann, code).players[2].id
    outsiders = [bo, joined("mal"), signed_in("admin")]
    _ = worlds.secretly_either(
      owner: ann,
      outsiders: outsiders,
      () => ann.post_call(Server.lobby.remove(code, id)),
      () => cy.post_call(Server.lobby.leave(code)),
    )

    for outsider in outsiders { _ = outsider.post_call(Server.lobby.let_back_in(code, id)) }
  })
}

// List what a lower role may use after `except`, so that a route that's added later is refused too.
const only_for_admins = """
  /_calls/people/* except /_calls/people/list /_calls/people/invite /_calls/people/withdraw
  /_calls/people/set_disabled
  """

// This is called for each of two users, on one server. If the test can't make an export work, it
// prints a line to add here, and a release waits for that.
fn set_up_users(name: Str) -> Customer {
  (user, signed_out, admin) = (joined(name), joined("old-{name}"), signed_in("admin"))
  expect signed_out.post("/_calls/sign_out", "").status() == 204
  ((clerk, _), (leaver, leaver_id)) =
    (invited("clerk-{name}", :staff), invited("left-{name}", :staff))
  admin.send(Server.people.invite("new-{name}", "new-{name}@example.com", :member))
  friend = joined("friend-{name}")
  use_a_lobby(user, friend, name)
  play_a_short_game(user, friend, name)
  Customer {
    people: [user, friend],
    staff: [copy admin, copy clerk],  // They may see every user's data.
    staff_only: ["/_calls/people/*"],
    refused: [(signed_out, "/_calls/account/my_name"), (clerk, only_for_admins)],
    leavers: [(leaver, admin.new_call(Server.people.set_disabled(leaver_id, true)))],
  }
}

fn use_a_lobby(host: TestClient, friend: TestClient, name: Str) {
  code = gather([host, friend], name)
  friend.send(Server.lobby.leave(code))
  friend.send(Server.lobby.join(code))
  id = remove(host, code, "friend-{name}")
  expect friend.send(Server.lobby.join(code)) fails e and e.kind is :forbidden
  host.send(Server.lobby.let_back_in(code, id))
  friend.send(Server.lobby.join(code))
}

fn play_a_short_game(host: TestClient, friend: TestClient, name: Str) {
  party = start_game([host, friend], name)
  party.play_plainly(party.game().current)
  party.skip(1)
  party.resign(1)
  _ = host.send(Server.rematch.play_again(party.code))
}

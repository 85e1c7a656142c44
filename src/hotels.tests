import test_tabs { css, open_tab }
import server/scenarios { anonymous, kill, start, wait }
import ./lobby
import ./main { play }
import ./rematch
import ./helpers/accounts { join_by_form, joined }
import ./helpers/lobbies { gather }
import ./helpers/party { start_duel, start_game, start_with_robots }

with scenarios

test "a hotel is opened once, even if the call is sent again after the server is killed" {
  play(() => {
    ann = joined("ann")
    same_call = ann.with_header("idempotency-key", "k1")
    code = same_call.send(Server.hotels.open("The Ritz", :brisk))
    kill()
    start([])
    expect same_call.send(Server.hotels.open("The Ritz", :brisk)) == code
    expect ann.send(Server.hotels.mine()).current.map(listing => listing.code) == [code]
  })
}

test "a visitor can't open a hotel" {
  play(() => {
    expect anonymous().send(Server.hotels.open("The Ritz", :brisk)) fails e
      and e.kind is :signed_out
  })
}

test "the first screen lists only one's own hotels, newest first" with test_tabs {
  play(() => {
    (ann, bo) = (joined("ann"), joined("bo"))
    for name in ["The Ritz", "The Savoy", "The Plaza"] {
      _ = ann.send(Server.hotels.open(name, :brisk))
      wait(1s)
    }

    expect ann.open_tab("/").texts(css(".listing h3")) == ["The Plaza", "The Savoy", "The Ritz"]
    expect bo.open_tab("/").has_text(css(".empty"), "You have no game under way.")
  })
}

test "a newcomer opens a hotel, which needs a name" with test_tabs {
  play(() => {
    tab = open_tab("/")
    join_by_form(tab, "ann")
    tab.type("Hotel name", " ")
    tab.click("Open the doors")
    expect tab.is_visible("Enter a name of up to 40 characters.")
    tab.type("Hotel name", "The Ritz")
    tab.click("Open the doors")
    expect tab.is_visible("The Ritz")
  })
}

test "the first screen says how each game stands, and puts one's own turn first" with test_tabs {
  play(() => {
    party = start_duel()
    seats = party.next_to_play()
    (first, second) = (party.players[seats.0], party.players[seats.1])
    first_name = ["ann", "bo"][seats.0]
    winners = start_game([first, second]).play_out().winners
    start_game([second, joined("cy"), joined("di")]).resign(0)
    _ = gather([first, second])

    (mine, theirs) =
      (first.open_tab("/").texts(css(".badge")), second.open_tab("/").texts(css(".badge")))
    expect first.open_tab("/").texts(css(".badge.primary")) == ["Your turn"]
    expect mine[..2] == ["Your turn", "In the lobby"] and mine.size == 3
    expect theirs[..3] == ["In the lobby", "{first_name}'s turn", "You resigned"]
    expect (mine[2] == "You win!") == (winners == [0])
    expect (theirs[3] == "You win!") == (winners == [1])
    expect (theirs[3] == "{first_name} wins") == (winners == [0])
  })
}

test "nobody is in more than twenty hotels at once" {
  play(() => {
    ann = joined("ann")
    opened = List.filled_by(20, _ => gather([ann]))
    joining = Server.lobby.join(gather([joined("bo")]))
    expect gather([ann]) fails e and e.message.contains("You're in 20 hotels already.")
    expect ann.send(joining) fails e and e.message.contains("You're in 20 hotels already.")
    ann.send(Server.lobby.close(opened[0]))
    ann.send(joining)
  })
}

test "one account can't fill the server with finished games" {
  set_time_limit(3m)
  play(() => {
    mal = joined("mal")
    var last = ""
    for _ in 0..300 {
      party = start_with_robots(mal, 1)
      party.resign(0)
      last = party.code
    }

    kill()
    start([])
    wait(23h)
    joining = Server.lobby.join(gather([joined("bo")]))
    refusal = "You've been in 300 hotels"
    expect gather([mal]) fails e and e.message.contains(refusal)
    expect mal.send(joining) fails e and e.message.contains(refusal)
    expect mal.send(Server.rematch.play_again(last)) fails e and e.message.contains(refusal)
    wait(1h)
    mal.send(joining)
  })
}

import test_tabs { css, open_tab }
import server/scenarios { anonymous, kill, start, wait }
import ./absence
import ./dealing { game_seen_by, start_game }
import ./lobby
import ./main { play }
import ./rematch
import ./robots { start_with_robots }
import ./turns { Duel, play_out, start_duel }
import ./helpers/accounts { join_by_form, joined }
import ./helpers/lobbies { gather }

with scenarios

test "a hotel is opened once, even if the call is sent again after the server is killed" {
  play(() => {
    ann = joined("ann")
    same_call = ann.with_header("idempotency-key", "k1")
    code = same_call.send(Server.hotels.open("The Ritz", :brisk))
    kill()
    start([])
    expect same_call.send(Server.hotels.open("The Ritz", :brisk)) == code
    expect ann.send(Server.hotels.mine()).current.map(listing => listing.code) == [code]
  })
}

test "a visitor can't open a hotel" {
  play(() => {
    expect anonymous().send(Server.hotels.open("The Ritz", :brisk)) fails e
      and e.kind is :signed_out
  })
}

test "the first screen lists only one's own hotels, newest first" with test_tabs {
  play(() => {
    (ann, bo) = (joined("ann"), joined("bo"))
    for name in ["The Ritz", "The Savoy", "The Plaza"] {
      _ = ann.send(Server.hotels.open(name, :brisk))
      wait(1s)
    }

    expect ann.open_tab("/").texts(css(".listing h3")) == ["The Plaza", "The Savoy", "The Ritz"]
    expect bo.open_tab("/").has_text(css(".empty"), "You have no game under way.")
  })
}

test "a newcomer opens a hotel, which needs a name" with test_tabs {
  play(() => {
    tab = open_tab("/")
    join_by_form(tab, "ann")
    tab.type("Hotel name", " ")
    tab.click("Open the doors")
    expect tab.is_visible("Enter a name of up to 40 characters.")
    tab.type("Hotel name", "The Ritz")
    tab.click("Open the doors")
    expect tab.is_visible("The Ritz")
  })
}

test "the first screen says how each game stands, and puts one's own turn first" with test_tabs {
  play(() => {
    Duel { first, second, code } = start_duel()
    first_name = ["ann", "bo"][game_seen_by(first, code).my_seat]
    winners = play_out([first, second], start_game([first, second])).winners
    second.send(Server.absence.resign(start_game([second, joined("cy"), joined("di")])))
    _ = gather([first, second])

    (mine, theirs) =
      (first.open_tab("/").texts(css(".badge")), second.open_tab("/").texts(css(".badge")))
    expect mine[..2] == ["Your turn", "In the lobby"] and mine.size == 3
    expect theirs[..3] == ["In the lobby", "{first_name}'s turn", "You resigned"]
    expect (mine[2] == "You win!") == (winners == [0])
    expect (theirs[3] == "You win!") == (winners == [1])
    expect (theirs[3] == "{first_name} wins") == (winners == [0])
  })
}

test "nobody is in more than twenty hotels at once" {
  play(() => {
    ann = joined("ann")
    opened = List.filled_by(20, _ => gather([ann]))
    joining = Server.lobby.join(gather([joined("bo")]))
    expect gather([ann]) fails e and e.message.contains("You're in 20 hotels already.")
    expect ann.send(joining) fails e and e.message.contains("You're in 20 hotels already.")
    ann.send(Server.lobby.close(opened[0]))
    ann.send(joining)
  })
}

test "one account can't fill the server with finished games" {
  set_time_limit(3m)
  play(() => {
    mal = joined("mal")
    var last = ""
    for _ in 0..300 {
      last = start_with_robots(mal, 1)
      mal.send(Server.absence.resign(last))
    }

    kill()
    start([])
    wait(23h)
    joining = Server.lobby.join(gather([joined("bo")]))
    refusal = "You've been in 300 hotels"
    expect gather([mal]) fails e and e.message.contains(refusal)
    expect mal.send(joining) fails e and e.message.contains(refusal)
    expect mal.send(Server.rematch.play_again(last)) fails e and e.message.contains(refusal)
    wait(1h)
    mal.send(joining)
  })
}

import test_tabs { css, open_tab }
import server/scenarios { anonymous, kill, start, wait }
import ./account { join_by_form, joined }
import ./main { play }

with scenarios

test "a hotel is opened once, even if the call is sent again after the server is killed" {
  play(() => {
    ann = joined("ann")
    same_call = ann.with_header("idempotency-key", "k1")
    code = same_call.send(Server.hotels.open("The Ritz", :brisk))
    kill()
    start([])
    expect same_call.send(Server.hotels.open("The Ritz", :brisk)) == code
    expect ann.send(Server.hotels.mine()).map(listing => listing.code) == [code]
  })
}

test "a visitor can't open a hotel" {
  play(() => {
    expect anonymous().send(Server.hotels.open("The Ritz", :brisk)) fails e
      and e.kind is :signed_out
  })
}

test "the first screen lists only one's own hotels, newest first" with test_tabs {
  play(() => {
    (ann, bo) = (joined("ann"), joined("bo"))
    for name in ["The Ritz", "The Savoy", "The Plaza"] {
      _ = ann.send(Server.hotels.open(name, :brisk))
      wait(1s)
    }

    expect ann.open_tab("/").texts(css(".listing h3")) == ["The Plaza", "The Savoy", "The Ritz"]
    expect bo.open_tab("/").has_text(css(".empty"), "You have no hotels yet.")
  })
}

test "a newcomer opens a hotel, which needs a name" with test_tabs {
  play(() => {
    tab = open_tab("/")
    join_by_form(tab, "ann")
    tab.type("Hotel name", " ")
    tab.click("Open the doors")
    expect tab.is_visible("Enter a name of up to 40 characters.")
    tab.type("Hotel name", "The Ritz")
    tab.click("Open the doors")
    expect tab.is_visible("The Ritz")
  })
}

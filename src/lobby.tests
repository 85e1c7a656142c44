import tasks
import test_tabs { css, open_tab }
import server/scenarios { becomes_true, wait }
import ./hotels
import ./main { play }
import ./helpers/accounts { join_by_form, joined }
import ./helpers/lobbies { gather, hotel_tab, names, seen_by }

with scenarios

test "joining twice takes one seat, and leaving gives it up" {
  play(() => {
    (ann, bo, cy) = (joined("ann"), joined("bo"), joined("cy"))
    code = gather([ann, bo, bo, cy])
    expect names(ann, code) == ["ann", "bo", "cy"]
    bo.send(Server.lobby.leave(code))
    expect names(ann, code) == ["ann", "cy"] and bo.send(Server.hotels.mine()).current.is_empty()
    expect ann.send(Server.lobby.leave(code)) fails e and e.message.contains("The host can't leave")
  })
}

test "seven friends race for five seats, and exactly five get one" {
  play(() => {
    ann = joined("ann")
    code = gather([ann])
    friends = ["bo", "cy", "di", "ed", "flo", "gus", "hal"].map(name => joined(name))
    replies = tasks.map_index(friends.size, i => friends[i].post_call(Server.lobby.join(code)))
    expect replies.count(reply => reply.contains("Every seat is taken.")) == 2
    expect names(ann, code).size == 6
  })
}

test "only the host can remove a player or close the hotel" {
  play(() => {
    (ann, bo, cy) = (joined("ann"), joined("bo"), joined("cy"))
    code = gather([ann, bo, cy])
    removal = Server.lobby.remove(code, seen_by(ann, code).players[2].id)
    for other in [bo, joined("mal")] {
      expect other.send(removal) fails e and e.kind is :forbidden
      expect other.send(Server.lobby.close(code)) fails e and e.kind is :forbidden
    }

    expect names(ann, code) == ["ann", "bo", "cy"]
  })
}

test "a newcomer follows the host's link, signs up and takes a seat" with test_tabs {
  play(() => {
    ann = joined("ann")
    address = "/hotels/{gather([ann])}"
    (host, friend) = (ann.open_tab(address), open_tab(address, browser: "phone"))
    host.click("Copy the link")
    expect host.copied() is some(link) and link.starts_with("http") and link.ends_with(address)

    join_by_form(friend, "bo")
    friend.click("Take a seat")
    expect friend.is_visible("Waiting for the host to deal.")
    expect becomes_true(2s, () => host.texts(css("li strong")) == ["ann", "bo"])
    expect host.is_visible("Players (2 of 6)")

    wait(1s)
    host.click("Remove bo")
    expect becomes_true(2s, () => friend.is_visible("The host removed you from this hotel."))
    expect not friend.is_visible("Take a seat")
  })
}

test "a friend finds a hotel by its code, until the host closes it" with test_tabs {
  play(() => {
    ann = joined("ann")
    (host, friend) = (hotel_tab(ann, gather([ann])), joined("bo").open_tab("/"))
    friend.type("Hotel code", "ritz")
    friend.click("Find the hotel")
    expect friend.is_visible("A code has 10 letters and digits.")
    friend.type("Hotel code", host.texts(css(".code"))[0].lower_ascii())
    friend.click("Find the hotel")
    expect friend.is_visible("Take a seat")

    host.click("Close the hotel")
    host.click("Close it")
    expect host.address() == "/"
    gone = "No hotel has that code. It may have been closed."
    expect becomes_true(2s, () => friend.is_visible(gone))
  })
}

test "a lobby tells each person how things stand, from an empty table to the deal" with test_tabs {
  play(() => {
    (ann, bo) = (joined("ann", "Ann"), joined("bo", "Bo"))
    code = gather([ann])
    (host, friend) = (hotel_tab(ann, code), hotel_tab(bo, code))
    expect host.is_visible("You need a rival. Wait here for your friends, or add a robot.")
    friend.click("Take a seat")
    expect friend.is_visible("Waiting for the host to deal.")
    wait(1s)
    friend.click("Give up my seat")
    for words in ["You're invited to", "Players (1 of 6)", "Take a seat"] {
      expect friend.is_visible(words)
    }

    for _ in 0..5 {
      wait(1s)
      host.click("Add a robot")
    }

    expect host.is_disabled("Add a robot")
    expect becomes_true(2s, () => friend.is_visible("Every seat is taken."))

    wait(1s)
    host.click("Deal the lucky numbers")
    expect host.texts(css(".scores strong")) == [
      "Ann (you)", "Cantor (robot)", "Noether (robot)", "Gödel (robot)", "Germain (robot)",
      "Zeno (robot)",
    ]

    too_late = "This game has already begun. Ask the host to invite you to the next one."
    expect becomes_true(2s, () => friend.is_visible(too_late))
    visitor = open_tab("/hotels/{code}", browser: "phone")
    expect visitor.is_visible("Sign in or create an account, and you'll go straight to this hotel.")
  })
}

// These read a game's screen back, and compare it with what each player was dealt and did.
import test_tabs { BrowserTab, css }
import server/scenarios { becomes_true, kill, start, wait }
import ../share/guests { move_all, vacancies }
import ../share/rooms
import ./absence
import ./dealing { game_seen_by, start_game }
import ./main { play }
import ./turns { Duel, plain_move, play_out, start_duel }
import ./helpers/accounts { joined }
import ./helpers/lobbies { gather }
import ./helpers/stacked_deal { hand_with, play_with_hands }

with scenarios, test_tabs

fn expect_drawn(tab: BrowserTab, guests: [Guest]) {
  animals = ["cat", "bird", "rabbit"]
  var upstairs = List<Text>()
  for (number, seat) in guests.map(guest => (guest.room.to_int() else never, guest.seat)).sorted() {
    if number > 50 {
      upstairs.push("A {animals[seat]} in room {number.with_commas()}")
      continue
    }

    expect tab.name_of(css(".window", text: "{number}")).ends_with(" {number}: a {animals[seat]}")
    (left, top) = ((number - 1) % 10 * 10 + 5, 90 - (number - 1) / 10 * 20)
    figure = ".figure:not(.checked-out)[style*='left: {left}%'][style*='top: {top}%']"
    expect tab.count(css("{figure}:has(.seat-{seat})")) == 1
  }

  expect tab.texts(css(".upstairs li")) == upstairs
  expect tab.count(css(".window.occupied")) == guests.size - upstairs.size
}

test "each player's screen has their own lucky numbers, and question marks for their rival's" {
  play(() => {
    (ann, bo) = (joined("ann"), joined("bo"))
    code = start_game([ann, bo])
    for seat, player in [ann, bo] {
      tab = player.open_tab("/hotels/{code}")
      lucky = game_seen_by(player, code).my_lucky.map(number => "{number}")
      expect tab.texts(css(".window.lucky")).sorted() == lucky
      expect tab.texts(css("li.seat-{seat} .key")) == lucky
      expect tab.texts(css("li.seat-{1 - seat} .key")) == ["?", "?", "?"]
    }
  })
}

test "a rival's turn appears without a reload" {
  play(() => {
    Duel { code, first, second } = start_duel()
    (tab, game) = (second.open_tab("/hotels/{code}"), game_seen_by(first, code))
    (rival, card) = (["ann", "bo"][game.my_seat], game.my_cards[2])
    expect tab.title() == "{rival}'s turn · The Ritz"
    expect tab.texts(css("li.current strong")) == [rival]
    first.send(Server.turns.play(code, 1, card, 7))
    expect becomes_true(2s, () => tab.is_visible("Your turn"))
    expect tab.texts(css(".logbook li")) == ["{rival} played {card.title} and took room 7."]
    expect tab.texts(css(".window.occupied")) == ["7"]
  })
}

test "a tab that's behind another says in its title that it's the player's turn" {
  play(() => {
    Duel { code, first, second } = start_duel()
    tab = second.open_tab("/hotels/{code}")
    tab.hide()
    wait(5s)
    first.send(plain_move(first, code))
    expect becomes_true(15s, () => tab.title() == "Your turn · The Ritz")
  })
}

test "a hidden tab's title keeps up with a shown one's, from the lobby to the end of a game" {
  set_time_limit(2m)
  play_with_hands([hand_with([21, 22, 23], [])], () => {
    (ann, bo, cy) = (joined("ann"), joined("bo"), joined("cy"))
    code = gather([ann, bo, cy])
    (shown, hidden) = (bo.open_tab("/hotels/{code}"), bo.open_tab("/hotels/{code}", "phone"))
    hidden.hide()
    for (player, call, pause, headline) in [
      (ann, Server.dealing.deal(code), 5s, "ann's turn"),
      (ann, Server.turns.play(code, 1, :next_door, 1), 5s, "Your turn"),
      (cy, Server.absence.skip(code, 2), 2m, "cy's turn"),
      (cy, Server.absence.resign(code), 5s, "ann's turn"),
      (ann, Server.absence.resign(code), 5s, "Nobody wins"),
    ] {
      wait(pause)
      player.send(call)
      wait(11s)
      expect shown.title() == "{headline} · The Ritz" and hidden.title() == shown.title()
    }
  })
}

test "a finished game shows every guest, each checkout and the winner, but no unused number" {
  play(() => {
    players = ["ann", "bo", "cy"].map(name => joined(name))
    code = start_game(players)
    game = play_out(players, code)
    [winner] = game.winners else panic("this deal has one winner")
    expect players[winner].open_tab("/hotels/{code}").is_visible("You win!")

    tab = players[(winner + 1) % 3].open_tab("/hotels/{code}")
    name = ["ann", "bo", "cy"][winner]
    used = game.checked_out.filter(guest => guest.seat == winner).map(guest => "{guest.room}")
    expect tab.is_visible("{name} wins")
    expect tab.is_visible("{name} checked out of {used[0]} and {used[1]}")
    expect tab.texts(css("li.seat-{winner} .key")) == used + ["?"]
    expect tab.texts(css("li.seat-{winner} small")) == ["2 of 2 checkouts"]
    expect tab.count(css(".logbook .checkout")) == game.checked_out.size
    expect_drawn(tab, game.guests)
  })
}

test "a checkout is announced as it happens, and not again after a reload" {
  play(() => {
    players = [joined("ann"), joined("bo")]
    code = start_game(players)
    tab = players[0].open_tab("/hotels/{code}")
    var game = game_seen_by(players[0], code)
    while game.checked_out.is_empty() {
      players[game.current].send(plain_move(players[game.current], code))
      game = game_seen_by(players[0], code)
    }

    guest = game.checked_out[0]
    news = "{["Your cat", "bo's bird"][guest.seat]} checked out of lucky room {guest.room}!"
    expect becomes_true(2s, () => tab.texts(css(".toast")).any(toast => toast.contains(news)))
    tab.reload()
    expect tab.count(css(".toast")) == 0
    expect players[guest.seat].open_tab("/hotels/{code}").count(css(".window.lucky")) == 2
  })
}

// The expected numbers were worked out in Python. No guest reaches a lucky number in this game.
test "rooms beyond 64 bits are saved, sent, drawn in order and previewed to the last digit" {
  set_time_limit(3m)
  hands = [
    hand_with([21, 24, 27], [:double, :odd_rooms]),
    hand_with([21, 23, 26], [:double, :odd_rooms]),
  ]
  play_with_hands(hands, () => {
    players = [joined("ann"), joined("bo")]
    code = start_game(players)
    var guests = List<Guest>()  // Following them here is quicker than asking after each turn.
    for i in 0..274 {
      card = hands[0].deck[i / 2 % 9]
      guests = move_all(guests, card)
      room = vacancies(guests).max() else panic("the ground floor never fills")
      guests.push(Guest { arrived: i + 1, seat: i % 2, room: rooms.numbered(room) })
      players[i % 2].send(Server.turns.play(code, i + 1, card, room))
    }

    kill()
    start([])
    tab = players[0].open_tab("/hotels/{code}")
    upstairs = tab.texts(css(".upstairs li"))
    expect upstairs.size == 270
    expect upstairs[267..] == [
      "A cat in room 51,388,473,711,048,337,517",
      "A bird in room 81,319,407,786,729,703,533",
      "A cat in room 111,298,170,663,832,425,069",
    ]

    tab.click(css("[data-card=three_along]"))
    expect tab.texts(css(".room-number")).last() == "111,298,170,663,832,425,072"
    tab.click(css("[data-card=next_door]"))
    tab.click("Check into room 1")
    tab.click("Ring the bell")
    expect tab.is_visible("bo's turn")
    expect tab.texts(css(".room-number")).last() == "111,298,170,663,832,425,070"
  })
}

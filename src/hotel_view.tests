// These read a game's screen back, and compare it with what each player was dealt and did.
import test_tabs { BrowserTab, css }
import server/scenarios { becomes_true, kill, start, wait }
import ../share/guests { move_all, vacancies }
import ../share/rooms
import ./absence
import ./dealing
import ./main { play }
import ./turns
import ./helpers/accounts { joined }
import ./helpers/lobbies { gather, hotel_tab }
import ./helpers/party { play_after, start_duel, start_game, Turns }
import ./helpers/stacked_deal { hand_with, play_with_hands }

with scenarios, test_tabs

fn expect_drawn(tab: BrowserTab, guests: [Guest]) {
  animals = ["cat", "bird", "rabbit"]
  var upstairs = List<Text>()
  for (number, seat) in guests.map(guest => (guest.room.to_int() else never, guest.seat)).sorted() {
    if number > 50 {
      upstairs.push("A {animals[seat]} in room {number.with_commas()}")
      continue
    }

    expect tab.name_of(css(".window", text: "{number}")).ends_with(" {number}: a {animals[seat]}")
    (left, top) = ((number - 1) % 10 * 10 + 5, 90 - (number - 1) / 10 * 20)
    figure = ".figure:not(.checked-out)[style*='left: {left}%'][style*='top: {top}%']"
    expect tab.count(css("{figure}:has(.seat-{seat})")) == 1
  }

  expect tab.texts(css(".upstairs li")) == upstairs
  expect tab.count(css(".window.occupied")) == guests.size - upstairs.size
}

test "each player's screen has their own lucky numbers, and question marks for their rival's" {
  play(() => {
    party = start_duel()
    for seat in 0..2 {
      tab = party.tab(seat)
      lucky = party.game(seat).my_lucky.map(number => "{number}")
      expect tab.texts(css(".window.lucky")).sorted() == lucky
      expect tab.texts(css("li.seat-{seat} .key")) == lucky
      expect tab.texts(css("li.seat-{1 - seat} .key")) == ["?", "?", "?"]
    }
  })
}

test "a rival's turn appears without a reload" {
  play(() => {
    party = start_duel()
    (first, second) = party.next_to_play()
    tab = party.tab(second)
    (rival, card) = (["ann", "bo"][first], party.game(first).my_cards[2])
    expect tab.title() == "{rival}'s turn · The Ritz"
    expect tab.texts(css("li.current strong")) == [rival]
    party.play([(card, 7)])
    expect becomes_true(2s, () => tab.is_visible("Your turn"))
    expect tab.texts(css(".logbook li")) == ["{rival} played {card.title} and took room 7."]
    expect tab.texts(css(".window.occupied")) == ["7"]
  })
}

test "a tab that's behind another says in its title that it's the player's turn" {
  play(() => {
    party = start_duel()
    (first, second) = party.next_to_play()
    tab = party.tab(second)
    tab.hide()
    wait(5s)
    party.play_plainly(first)
    expect becomes_true(15s, () => tab.title() == "Your turn · The Ritz")
  })
}

test "a hidden tab's title keeps up with a shown one's, from the lobby to the end of a game" {
  set_time_limit(2m)
  play_with_hands([hand_with([21, 22, 23], [])], () => {
    (ann, bo, cy) = (joined("ann"), joined("bo"), joined("cy"))
    code = gather([ann, bo, cy])
    (shown, hidden) = (hotel_tab(bo, code), hotel_tab(bo, code, "phone"))
    hidden.hide()
    for (player, call, pause, headline) in [
      (ann, Server.dealing.deal(code), 5s, "ann's turn"),
      (ann, Server.turns.play(code, 1, :next_door, 1), 5s, "Your turn"),
      (cy, Server.absence.skip(code, 2), 2m, "cy's turn"),
      (cy, Server.absence.resign(code), 5s, "ann's turn"),
      (ann, Server.absence.resign(code), 5s, "Nobody wins"),
    ] {
      wait(pause)
      player.send(call)
      wait(11s)
      expect shown.title() == "{headline} · The Ritz" and hidden.title() == shown.title()
    }
  })
}

test "a finished game shows every guest, each checkout and the winner, but no unused number" {
  play(() => {
    party = start_game(["ann", "bo", "cy"].map(name => joined(name)))
    game = party.play_out()
    [winner] = game.winners else panic("this deal has one winner")
    expect party.tab(winner).is_visible("You win!")

    tab = party.tab((winner + 1) % 3)
    name = ["ann", "bo", "cy"][winner]
    used = game.checked_out.filter(guest => guest.seat == winner).map(guest => "{guest.room}")
    expect tab.is_visible("{name} wins")
    expect tab.is_visible("{name} checked out of {used[0]} and {used[1]}")
    expect tab.texts(css("li.seat-{winner} .key")) == used + ["?"]
    expect tab.texts(css("li.seat-{winner} small")) == ["2 of 2 checkouts"]
    expect tab.count(css(".logbook .checkout")) == game.checked_out.size
    expect_drawn(tab, game.guests)
  })
}

test "a checkout is announced as it happens, and not again after a reload" {
  play(() => {
    party = start_duel()
    tab = party.tab(0)
    var game = party.game()
    while game.checked_out.is_empty() {
      party.play_plainly(game.current)
      game = party.game()
    }

    guest = game.checked_out[0]
    news = "{["Your cat", "bo's bird"][guest.seat]} checked out of lucky room {guest.room}!"
    expect becomes_true(2s, () => tab.texts(css(".toast")).any(toast => toast.contains(news)))
    tab.reload()
    expect tab.count(css(".toast")) == 0
    expect party.tab(guest.seat).count(css(".window.lucky")) == 2
  })
}

// The expected numbers were worked out in Python. No guest reaches a lucky number in this game.
test "rooms beyond 64 bits are saved, sent, drawn in order and previewed to the last digit" {
  set_time_limit(3m)
  hands = [
    hand_with([21, 24, 27], [:double, :odd_rooms]),
    hand_with([21, 23, 26], [:double, :odd_rooms]),
  ]

  // Following the guests here is quicker than asking the server after each turn.
  var guests = List<Guest>(), turns: Turns = []
  for i in 0..274 {
    card = hands[0].deck[i / 2 % 9]
    guests = move_all(guests, card)
    room = vacancies(guests).max() else panic("the ground floor never fills")
    guests.push(Guest { arrived: i + 1, seat: i % 2, room: rooms.numbered(room) })
    turns.push((card, room))
  }

  play_after(hands, turns, party => {
    kill()
    start([])
    tab = party.tab(0)
    upstairs = tab.texts(css(".upstairs li"))
    expect upstairs.size == 270
    expect upstairs[267..] == [
      "A cat in room 51,388,473,711,048,337,517",
      "A bird in room 81,319,407,786,729,703,533",
      "A cat in room 111,298,170,663,832,425,069",
    ]

    tab.click(css("[data-card=three_along]"))
    expect tab.texts(css(".room-number")).last() == "111,298,170,663,832,425,072"
    tab.click(css("[data-card=next_door]"))
    tab.click("Check into room 1")
    tab.click("Ring the bell")
    expect tab.is_visible("Bo's turn")
    expect tab.texts(css(".room-number")).last() == "111,298,170,663,832,425,070"
  })
}

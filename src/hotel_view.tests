// These read a game's screen back, and compare it with what each player was dealt and did.
import test_tabs { BrowserTab, css }
import server/scenarios { becomes_true }
import ./account { joined }
import ./dealing { game_seen_by, start_game }
import ./main { play }
import ./turns { Duel, plain_move, play_out, start_duel }

with scenarios, test_tabs

fn expect_drawn(tab: BrowserTab, guests: [Guest]) {
  animals = ["cat", "bird", "rabbit"]
  var upstairs = List<Text>()
  for (number, seat) in guests.map(guest => (guest.room.to_int() else never, guest.seat)).sorted() {
    if number > 50 {
      upstairs.push("A {animals[seat]} in room {number.with_commas()}")
      continue
    }

    expect tab.name_of(css(".window", text: "{number}")).ends_with(" {number}: a {animals[seat]}")
    (left, top) = ((number - 1) % 10 * 10 + 5, 90 - (number - 1) / 10 * 20)
    figure = ".figure:not(.checked-out)[style*='left: {left}%'][style*='top: {top}%']"
    expect tab.count(css("{figure}:has(.seat-{seat})")) == 1
  }

  expect tab.texts(css(".upstairs li")) == upstairs
  expect tab.count(css(".window.occupied")) == guests.size - upstairs.size
}

test "each player's screen has their own lucky numbers, and question marks for their rival's" {
  play(() => {
    (ann, bo) = (joined("ann"), joined("bo"))
    code = start_game([ann, bo])
    for seat, player in [ann, bo] {
      tab = player.open_tab("/hotels/{code}")
      lucky = game_seen_by(player, code).my_lucky.map(number => "{number}")
      expect tab.texts(css(".window.lucky")).sorted() == lucky
      expect tab.texts(css("li.seat-{seat} .key")) == lucky
      expect tab.texts(css("li.seat-{1 - seat} .key")) == ["?", "?", "?"]
    }
  })
}

test "a rival's turn appears without a reload" {
  play(() => {
    Duel { code, first, second } = start_duel()
    (tab, game) = (second.open_tab("/hotels/{code}"), game_seen_by(first, code))
    (rival, card) = (["ann", "bo"][game.my_seat], game.my_cards[2])
    expect tab.title() == "{rival}'s turn · The Ritz"
    expect tab.texts(css("li.current strong")) == [rival]
    first.send(Server.turns.play(code, 1, card, 7))
    expect becomes_true(2s, () => tab.is_visible("Your turn"))
    expect tab.texts(css(".logbook li")) == ["{rival} played {card.title} and took room 7."]
    expect tab.texts(css(".window.occupied")) == ["7"]
  })
}

test "a finished game shows every guest, each checkout and the winner, but no unused number" {
  play(() => {
    players = ["ann", "bo", "cy"].map(name => joined(name))
    code = start_game(players)
    game = play_out(players, code)
    [winner] = game.winners else panic("this deal has one winner")
    expect players[winner].open_tab("/hotels/{code}").is_visible("You win!")

    tab = players[(winner + 1) % 3].open_tab("/hotels/{code}")
    name = ["ann", "bo", "cy"][winner]
    used = game.checked_out.filter(guest => guest.seat == winner).map(guest => "{guest.room}")
    expect tab.is_visible("{name} wins")
    expect tab.is_visible("{name} checked out of {used[0]} and {used[1]}")
    expect tab.texts(css("li.seat-{winner} .key")) == used + ["?"]
    expect tab.texts(css("li.seat-{winner} small")) == ["2 of 2 checkouts"]
    expect tab.count(css(".logbook .checkout")) == game.checked_out.size
    expect_drawn(tab, game.guests)
  })
}

test "a checkout is announced as it happens, and not again after a reload" {
  play(() => {
    players = [joined("ann"), joined("bo")]
    code = start_game(players)
    tab = players[0].open_tab("/hotels/{code}")
    var game = game_seen_by(players[0], code)
    while game.checked_out.is_empty() {
      players[game.current].send(plain_move(players[game.current], code))
      game = game_seen_by(players[0], code)
    }

    guest = game.checked_out[0]
    news = "{["Your cat", "bo's bird"][guest.seat]} checked out of lucky room {guest.room}!"
    expect becomes_true(2s, () => tab.texts(css(".toast")).any(toast => toast.contains(news)))
    tab.reload()
    expect tab.count(css(".toast")) == 0
    expect players[guest.seat].open_tab("/hotels/{code}").count(css(".window.lucky")) == 2
  })
}

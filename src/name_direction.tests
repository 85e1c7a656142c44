// A name may be written from right to left, or hold invisible characters that change direction.
import test_tabs { BrowserTab, css }
import server/scenarios { TestClient, becomes_true, wait }
import ../share/names { keeps_direction }
import ./dealing
import ./hotels
import ./lobby
import ./rematch
import ./helpers/accounts { joined, signed_in }
import ./helpers/lobbies { gather, hotel_tab, seen_by }
import ./helpers/old_store { play_on_old_data }
import ./helpers/party { Party, start_game }
import ./helpers/sample_games { close_game, close_hands }
import ./helpers/stacked_deal { play_with_hands }

with scenarios, test_tabs

// Returns Bo's page, once the winner has beaten him.
fn loss_to(winner: TestClient, bo: TestClient) -> BrowserTab {
  party = start_game([winner, bo])
  party.play(close_game)
  party.tab(1)
}

fn expect_mal_to_read_plainly(tab: BrowserTab) {
  expect tab.texts(css("h1")) == ["Mal wins"] and tab.title() == "Mal wins · The Ritz"
  expect tab.texts(css(".finale h2")) == ["Mal checked out of 21 and 33"]
  expect tab.texts(css(".logbook p"))[0] == "Mal played Next door and took room 1."
  expect tab.is_visible("Mal's cat checked out of lucky room 21!")
  expect signed_in("admin").open_tab("/people").has_text(css("li"), "Mal (mal@example.com)")
}

test "a name that ends in a right-to-left override reads as it would without it" {
  play_with_hands(close_hands(), () => {
    bo = joined("bo", "Bo")
    tab = loss_to(joined("mal", "Mal\u{202E}"), bo)

    // The card is drawn at the same place in its sentence.
    card = css(".logbook li:first-child strong")
    expect tab.bounding_box(card) == loss_to(joined("plain", "Mal"), bo).bounding_box(card)
    expect_mal_to_read_plainly(tab)
  })
}

test "so does one that an earlier build saved" {
  play_on_old_data(() => {
    bo = signed_in("bo")
    expect_mal_to_read_plainly(hotel_tab(bo, bo.send(Server.hotels.mine()).past[0].code))
  })
}

// Waits for the tab to show these words, and then checks its title and every line.
fn expect_nothing_turned(tab: BrowserTab, showing: Str) {
  expect becomes_true(2s, () => tab.screen().contains(showing))

  // An avatar's initials have a box to themselves, with no text around them.
  screen = tab.screen().replace("[Your account: {tab.texts(css(".avatar")).join("")}", "[")
  for line in screen.lines() + [tab.title()] { expect keeps_direction(line) }
}

test "on every screen, neither a person's name nor a hotel's turns the text around it" {
  set_time_limit(2m)
  name = each("דוד", "م ٣", "\u{2069}\u{202E}Mal\u{2029}ד\u{2067}")
  play_with_hands(close_hands(), () => {
    (mal, bo) = (joined("mal", name), joined("bo", name))
    expect_nothing_turned(signed_in("admin").open_tab("/people"), "(mal@example.com)")

    code = gather([mal, bo], name)
    (host, bos_id) = (hotel_tab(mal, code), copy seen_by(mal, code).players[1].id)
    expect_nothing_turned(host, "Remove")
    mal.send(Server.lobby.remove(code, bos_id))
    expect_nothing_turned(host, "Let back in")
    host.click("Close the hotel")
    expect_nothing_turned(host, "Everyone loses their seat")
    mal.send(Server.lobby.let_back_in(code, bos_id))
    bo.send(Server.lobby.join(code))

    mal.send(Server.dealing.deal(code))
    party = Party { code, players: [mal, bo] }
    (game, home) = (party.tab(1), bo.open_tab("/", "phone"))
    expect_nothing_turned(home, "'s turn")
    game.click(css("li.seat-0 .notebook"))
    wait(2m)
    expect_nothing_turned(game, "Skip ")

    party.play(close_game)
    _ = mal.send(Server.rematch.play_again(code))
    expect_nothing_turned(game, "'s rematch")
    expect_nothing_turned(home, " wins")
  })
}

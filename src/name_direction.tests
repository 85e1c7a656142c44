// A name may be written from right to left, or hold invisible characters that change direction.
import test_tabs { BrowserTab, css }
import server/scenarios { TestClient }
import ./account { joined, signed_in }
import ./dealing { start_game }
import ./hotels
import ./old_data { play_on_old_data }
import ./sample_games { close_game, close_hands, Party }
import ./stacked_deal { play_with_hands }

with scenarios, test_tabs

// Returns Bo's page, once the winner has beaten him.
fn loss_to(winner: TestClient, bo: TestClient) -> BrowserTab {
  party = Party { code: start_game([winner, bo]), players: [winner, bo] }
  party.play(close_game)
  party.tab(1)
}

fn expect_mal_to_read_plainly(tab: BrowserTab) {
  expect tab.texts(css("h1")) == ["Mal wins"] and tab.title() == "Mal wins · The Ritz"
  expect tab.texts(css(".finale h2")) == ["Mal checked out of 21 and 33"]
  expect tab.texts(css(".logbook p"))[0] == "Mal played Next door and took room 1."
  expect tab.is_visible("Mal's cat checked out of lucky room 21!")
  expect signed_in("admin").open_tab("/people").has_text(css("li"), "Mal (mal@example.com)")
}

test "a name that ends in a right-to-left override reads as it would without it" {
  play_with_hands(close_hands(), () => {
    bo = joined("bo", "Bo")
    tab = loss_to(joined("mal", "Mal\u{202E}"), bo)

    // The card is drawn at the same place in its sentence.
    card = css(".logbook li:first-child strong")
    expect tab.bounding_box(card) == loss_to(joined("plain", "Mal"), bo).bounding_box(card)
    expect_mal_to_read_plainly(tab)
  })
}

test "so does one that an earlier build saved" {
  play_on_old_data(() => {
    bo = signed_in("bo")
    expect_mal_to_read_plainly(bo.open_tab("/hotels/{bo.send(Server.hotels.mine()).past[0].code}"))
  })
}

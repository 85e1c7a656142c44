// Players choose the names that everyone else's screen has to find room for.
import test_tabs { BrowserTab, css }
import server/scenarios { becomes_true, wait }
import ./dealing
import ./lobby
import ./main { play }
import ./rematch
import ./helpers/accounts { joined, signed_in }
import ./helpers/lobbies { gather, hotel_tab, seen_by }
import ./helpers/party { Party, start_game }
import ./helpers/stacked_deal { hand_with, play_with_hands }

with scenarios, test_tabs

fn fits(tab: BrowserTab) -> Bool { not tab.overflows_horizontally(css("html")) }

test "a friend's long name doesn't push the rematch button off a phone" {
  set_time_limit(2m)
  play(() => {
    ann = joined("ann")
    maria = joined("maria", "Maria de los Angeles Fernandez de la Cruz Montenegro")
    party = start_game([ann, maria])
    party.resign(1)
    _ = maria.send(Server.rematch.play_again(party.code))
    tab = party.tab(0)
    tab.resize(390, 800)
    expect fits(tab)
  })
}

fn expect_to_fit(tab: BrowserTab, showing: Str) {
  expect becomes_true(2s, () => tab.screen().contains(showing))
  expect fits(tab)
}

test "every screen that shows a name fits a phone, with the longest names that are allowed" {
  set_time_limit(3m)
  name = "W".repeat(100)
  play_with_hands([hand_with([21, 22, 23], [:next_door, :elevator, :double])], () => {
    (ann, bo) = (joined("ann", name), joined("bo", name))
    code = gather([ann, bo], name.first_bytes(40))
    (game, home) = (hotel_tab(ann, code), ann.open_tab("/", "phone"))
    people = signed_in("admin").open_tab("/people")
    for tab in [game, home, people] {
      tab.resize(360, 800)
      expect_to_fit(tab, name)
    }

    bos_id = copy seen_by(ann, code).players[1].id
    ann.send(Server.lobby.remove(code, bos_id))
    expect_to_fit(game, "Let back in")
    ann.send(Server.lobby.let_back_in(code, bos_id))
    bo.send(Server.lobby.join(code))

    // Bo's guest goes from 1 to 11, and then checks out of 22.
    ann.send(Server.dealing.deal(code))
    party = Party { code, players: [ann, bo] }
    party.play([(:next_door, 9), (:next_door, 1)])
    expect_to_fit(game, "{name} played Next door")
    party.play([(:elevator, 9), (:double, 9)])
    expect_to_fit(game, "{name}'s bird checked out")
    game.click(css("li.seat-1 .notebook"))
    expect_to_fit(game, "29 rooms possible for {name}")

    party.play([(:three_along, 1)])
    wait(2m)
    expect_to_fit(game, "Skip ")
    expect_to_fit(home, "{name}'s turn")

    party.resign(1)
    _ = bo.send(Server.rematch.play_again(code))
    expect_to_fit(game, "rematch")
  })
}

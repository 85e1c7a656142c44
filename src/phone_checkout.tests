// A guest who checks out swells as they fade away, which mustn't widen the page.
import test_tabs { BrowserTab, css, role }
import server/scenarios { becomes_true, wait }
import ./sample_games { play_after }
import ./stacked_deal { hand_with }

with scenarios, test_tabs

const phone_widths = [320, 360, 390]

fn expect_to_fit_phones(tab: BrowserTab) {
  for width in phone_widths {
    tab.resize(width, 800)
    expect not tab.overflows_horizontally(css("html"))
  }
}

test "neither player's page scrolls sideways after a checkout from room 30" {
  set_time_limit(2m)
  hands = [hand_with([30, 44, 46], [:next_door, :double]), hand_with([41, 45, 48], [:elevator])]
  play_after(hands, [(:next_door, 5), (:elevator, 1)], party => {
    tabs = [party.tab(0), party.tab(1)]
    party.play([(:double, 1)])
    for tab in tabs {
      expect becomes_true(2s, () => tab.is_visible(role(:img, "Checked out of 30")))
      expect_to_fit_phones(tab)
    }

    wait(20s)
    for tab in tabs { expect_to_fit_phones(tab) }
  })
}

// "How to play" goes back to the hotel that's named in its address, which anyone can write.
import test_tabs { BrowserTab }
import server/scenarios
import ./account { joined }
import ./main { play }

with scenarios, test_tabs

fn back_from(tab: BrowserTab, query: Str) -> Text {
  tab.visit("/rules{query}")
  tab.click("Back")
  tab.address()
}

test "Back goes to a hotel only if the address has a code" {
  play(() => {
    tab = joined("ann").open_tab("/account")
    for hotel in ["..", ".", "..%2Faccount", "%2F%2Fevil.example", ""] {
      expect back_from(tab, "?hotel={hotel}") == "/" and tab.is_visible("Your hotels")
    }

    expect back_from(tab, "") == "/"
    expect back_from(tab, "?hotel=ABCDE23456") == "/hotels/ABCDE23456"
  })
}

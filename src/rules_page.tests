// "How to play" goes back to the hotel that's named in its address, which anyone can write.
import test_tabs { BrowserTab, open_tab }
import server/scenarios
import ./main { play }
import ./helpers/accounts { joined }

with scenarios, test_tabs

fn back_from(tab: BrowserTab, query: Str) -> Text {
  tab.visit("/rules{query}")
  tab.click("Back")
  tab.address()
}

test "Back goes to a hotel only if the address has a code" {
  play(() => {
    tab = joined("ann").open_tab("/account")
    for hotel in ["..", ".", "..%2Faccount", "%2F%2Fevil.example", ""] {
      expect back_from(tab, "?hotel={hotel}") == "/" and tab.is_visible("Your hotels")
    }

    expect back_from(tab, "") == "/"
    expect back_from(tab, "?hotel=ABCDE23456") == "/hotels/ABCDE23456"
  })
}

test "whatever is in the address, Back leads to the first screen or to a hotel with that code" {
  set_time_limit(2m)
  var tried = List.filled_by(128, byte => "ABCDE2345{Char(u8(byte))}")
  for size in 1..=12 {
    tried += [".".repeat(size), "A".repeat(size), "é".repeat(size)]
  }

  tried += [" ABCDE23456", "ABCDE-23456", "ABCDE23456/", "abcde23456"]

  // Each visit loads the page, so they're shared among several runs.
  batch = tried.chunks(tried.size.ceil_div(8)).list()[each(0..8)]
  play(() => {
    tab = open_tab("/rules")
    for hotel in batch {
      is_code = hotel.size == 10
        and hotel.bytes.all(byte => { byte is '2'..='9' | 'A'..='Z' and byte is not 'I' | 'O' })

      escaped = hotel.bytes.map(byte => "%{Int(byte).hex(2)}").join("")
      expect back_from(tab, "?hotel={escaped}") == if is_code { "/hotels/{hotel}" } else { "/" }
    }
  })
}

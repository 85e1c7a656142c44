// Reading a game's page.
import test_tabs { BrowserTab, css }

// What a screen reader calls that room's window.
pub fn room_name(tab: BrowserTab, number: Int) -> Text {
  tab.name_of(css(".window", text: "{number}"))
}

// A list as the page should word it. This doesn't call `wording.listed`, which it checks.
pub fn in_words(items: [Text]) -> Text {
  match items {
    [a] => a
    [a, b] => "{a} and {b}"
    [a, b, c] => "{a}, {b} and {c}"
    else => panic("nothing here lists that many")
  }
}

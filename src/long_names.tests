// Players choose the names that everyone else's screen has to find room for.
import test_tabs { BrowserTab, css }
import server/scenarios
import ./absence
import ./account { joined }
import ./dealing { start_game }
import ./main { play }
import ./rematch

with scenarios, test_tabs

fn fits(tab: BrowserTab) -> Bool { not tab.overflows_horizontally(css("html")) }

test "a friend's long name doesn't push the rematch button off a phone" {
  set_time_limit(2m)
  play(() => {
    ann = joined("ann")
    maria = joined("maria", "Maria de los Angeles Fernandez de la Cruz Montenegro")
    code = start_game([ann, maria])
    maria.send(Server.absence.resign(code))
    _ = maria.send(Server.rematch.play_again(code))
    tab = ann.open_tab("/hotels/{code}")
    tab.resize(390, 800)
    expect fits(tab)
  })
}

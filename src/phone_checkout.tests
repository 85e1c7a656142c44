// A guest who checks out swells as they fade away, which mustn't widen the page.
import test_tabs { BrowserTab, css, role }
import server/scenarios { becomes_true, wait }
import ../share/cards { Card }
import ../share/house_rules { LuckyNumber }
import ../share/rooms
import ./helpers/party { play_after, Turns }
import ./helpers/stacked_deal { hand_with }

with scenarios, test_tabs

const phone_widths = [320, 360, 390]

fn expect_to_fit_phones(tab: BrowserTab) {
  for width in phone_widths {
    tab.resize(width, 800)
    expect not tab.overflows_horizontally(css("html"))
  }
}

test "neither player's page scrolls sideways after a checkout from room 30" {
  set_time_limit(2m)
  hands = [hand_with([30, 44, 46], [:next_door, :double]), hand_with([41, 45, 48], [:elevator])]
  play_after(hands, [(:next_door, 5), (:elevator, 1)], party => {
    tabs = [party.tab(0), party.tab(1)]
    party.play([(:double, 1)])
    for tab in tabs {
      expect becomes_true(2s, () => tab.is_visible(role(:img, "Checked out of 30")))
      expect_to_fit_phones(tab)
    }

    wait(20s)
    for tab in tabs { expect_to_fit_phones(tab) }
  })
}

// Ann's first guest rides Bo's Elevator, and two more cards then take them to this room.
fn turns_to(room: LuckyNumber) -> Turns {
  for first in 1..10 {
    for anns_card in [Card.elevator, Card.double] {
      midway = anns_card.move(rooms.numbered(first + 10))
      for bos_card in Card.all.filter(card => card != :elevator) {
        if bos_card.move(midway).to_int() == room {
          return [(:neighbors, first), (:elevator, 1), (anns_card, 9), (bos_card, 6)]
        }
      }
    }
  }

  panic("every lucky room can be reached")
}

test "the page fits a phone during and after a checkout from any room" {
  set_time_limit(2m)
  room = LuckyNumber(each(21..=50))
  turns = turns_to(room)
  spare = [47, 48, 49].filter(number => number != room)
  hands = [
    hand_with([room, spare[0], spare[1]], [turns[0].0, turns[2].0]),
    hand_with([41, 45, 48], [turns[1].0, turns[3].0]),
  ]
  play_after(hands, turns[..3], party => {
    tab = party.tab(0)
    tab.set_frame_rate(4)
    party.play(turns[3..])
    expect becomes_true(2s, () => tab.is_visible(role(:img, "Checked out of {room}")))
    for _ in 0..3 {
      expect_to_fit_phones(tab)
      wait(1s)
    }
  })
}

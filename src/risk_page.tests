// These read each card's risk back from the page.
import test_tabs { BrowserTab, css }
import server/scenarios { becomes_true, kill, start, wait }
import ../share/cards { Card }
import ../share/house_rules { CheckInRoom, LuckyNumber }
import ./hotel_view { GameView }
import ./helpers/pages { room_name }
import ./helpers/party { play_after }
import ./helpers/sample_games { duel_hands, duel_opening, duel_sequel, trio_hands, trio_opening }
import ./helpers/stacked_deal { hand_with }

with scenarios, test_tabs

// What each card in the hand reads below its rule.
fn hints(tab: BrowserTab) -> List<Text> {
  tab.texts(css(".playing-card strong")).map(title => {
    card = Card.all.first_where(it => it.title == title) else panic("a card has its title")
    "{title}: {tab.texts(css("[data-card={card.name}] .hints > span")).join(", ")}"
  })
}

fn at_risk(tab: BrowserTab) -> List<Text> { tab.texts(css(".window:has(.alarm)")).sorted() }

test "each card shows its risk, which follows play and outlasts the logbook's last page" {
  play_after(duel_hands(), [], party => {
    (tab, bos_tab) = (party.tab(0), party.tab(1))
    for page in [tab, bos_tab] { expect page.texts(css(".risk")) == ["Safe", "Safe", "Safe"] }
    bos_tab.close()
    party.play(duel_opening)
    expect becomes_true(2s, () => tab.count(css(".logbook li")) == 6)
    expect hints(tab) == [
      "Odd rooms: Rival checks out 11%",
      "Staircase: Rival checks out 21%, Rival wins 1%",
      "Carousel: Rival checks out 21%, Rival wins 1%",
    ]

    expect at_risk(tab).is_empty()
    tab.click(css("[data-card=carousel]"))
    expect at_risk(tab) == ["21", "27"]
    expect room_name(tab, 27) == "Room 27: a bird who may check out"
    tab.click("Check into room 4")
    tab.click("Ring the bell")
    party.play(duel_sequel[1..].list())
    later: List<Text> = [
      "Odd rooms: Safe",
      "Staircase: Rival checks out 8%, Rival wins 8%",
      "Mirror: Safe",
    ]
    expect becomes_true(2s, () => hints(tab) == later)
    tab.click(css("[data-card=mirror]"))
    expect room_name(tab, 21) == "Room 21: a bird" and at_risk(tab).is_empty()
    tab.close()

    party.skip(46)
    kill()
    start([])
    expect hints(party.tab(0)) == later
  })
}

test "a risk counts every rival who hasn't resigned" {
  play_after(trio_hands(), trio_opening, party => {
    tab = party.tab(0)
    expect hints(tab) == [
      "Odd rooms: Rival checks out 20%",
      "Elevator: Reaches 37, Rival checks out 29%, Rival wins 1%",
      "Staircase: Reaches 37, Safe",
    ]

    tab.click(css("[data-card=odd_rooms]"))
    expect at_risk(tab) == ["25", "33"]
    party.resign(2)
    expect becomes_true(2s, () => at_risk(tab) == ["25"])
    expect hints(tab) == [
      "Odd rooms: Rival checks out 11%",
      "Elevator: Reaches 37, Rival checks out 21%, Rival wins 1%",
      "Staircase: Reaches 37, Safe",
    ]
  })
}

// There are 4,060 to the fifth deals, which a browser's own numbers can't count exactly.
test "a full table's risk is shown" {
  set_time_limit(2m)
  turns = List.filled(6, (Card.next_door, CheckInRoom(1))) + [(:elevator, 1)]
  play_after(List.filled(6, hand_with([47, 48, 49], [])), turns, party => {
    // Each rival has one guest who would land on a possible room, and 1 - 0.9^5 is 40.951%.
    expect hints(party.tab(1))
      == ["Three along: Safe", "Elevator: Rival checks out 41%", "Double: Rival checks out 41%"]
  })
}

// What Ann is sent and shown after each turn, with Bo's notebook open and a card previewed.
fn seen_by_ann(bos_numbers: [LuckyNumber; 3]) -> List<(GameView, Text)> {
  var seen = List<(GameView, Text)>()
  play_after(duel_hands(bos_numbers), [], party => {
    tab = party.tab(0)
    tab.click("Bo's notebook")
    for turn in duel_opening + duel_sequel {
      party.play([turn])
      wait(1s)
      tab.click(css(".playing-card:last-child"))
      game = GameView { ..party.game(0), turn_ends: Moment.epoch() }
      rooms = List.filled_by(30, i => room_name(tab, 21 + i))
      seen.push((game, (rooms + hints(tab) + tab.texts(css(".sign, .scores"))).join("; ")))
    }
  })

  seen
}

test "Ann is sent and shown the same, whatever Bo's unused numbers are" {
  set_time_limit(2m)
  expect seen_by_ann([27, 36, 49]) == seen_by_ann([27, 40, 43])
}

test "on a phone, a card's rule, hint and risk are each inside it, and none covers another" {
  set_time_limit(2m)
  play_after(trio_hands(), trio_opening, party => {
    tab = party.tab(0)
    tab.resize(360, 800)
    for card in ["odd_rooms", "elevator", "staircase"] {
      face = tab.bounding_box(css("[data-card={card}]"))
      var bottom = face.y
      for part in tab.bounding_boxes(css("[data-card={card}] :is(.rule, .reaches, .risk)")) {
        expect part.y >= bottom and face.x <= part.x and part.x + part.width <= face.x + face.width
        bottom = part.y + part.height
      }

      expect bottom <= face.y + face.height
      expect not tab.overflows_horizontally(css("[data-card={card}] .hints"))
    }
  })
}

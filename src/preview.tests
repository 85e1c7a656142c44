// How the hotel shows a card that hasn't been played yet.
import test_tabs { css }
import server/scenarios
import ./helpers/party { play_after }
import ./helpers/sample_games { duel_hands, duel_opening }
import ./helpers/stacked_deal { hand_with }

with scenarios, test_tabs

test "a preview is labeled, and moves nothing on a phone" {
  set_time_limit(2m)
  play_after([hand_with([31, 37, 44], []), hand_with([27, 36, 49], [])], [], party => {
    tab = party.tab(0)
    tab.resize(360, 800)
    (building, hand) = (tab.bounding_box(css(".building")), tab.bounding_box(css(".hand")))
    expect tab.count(css(".preview")) == 0
    for (card, title) in [("three_along", "Three along"), ("elevator", "Elevator")] {
      tab.click(css("[data-card={card}]"))
      expect tab.texts(css(".building .preview")) == ["Preview: {title}"]
      expect not tab.bounding_box(css(".preview")).overlaps(tab.bounding_box(css(".roof p")))
      expect tab.bounding_box(css(".building")) == building
      expect tab.bounding_box(css(".hand")) == hand
    }

    tab.click(css("[data-card=elevator]"))
    expect tab.count(css(".preview")) == 0
  })
}

test "a guest who goes upstairs or comes back has no trail to point at someone else's tag" {
  play_after(duel_hands(), duel_opening, party => {
    tab = party.tab(0)
    tab.click(css("[data-card=odd_rooms]"))
    expect tab.texts(css(".upstairs li"))
      == ["A cat in room 51 from 26", "A bird in room 55 from 28"]
    expect tab.count(css(".trails circle")) == 6 and tab.count(css(".trails line")) == 4

    party.play([(:odd_rooms, 1), (:mirror, 2)])
    tab.reload()
    expect tab.texts(css(".upstairs li")) == ["A bird in room 56", "A cat in room 60"]
    tab.click(css("[data-card=staircase]"))
    expect tab.texts(css(".upstairs li")) == ["A bird in room 58 from 48"]
    expect tab.count(css(".trails circle")) == 6 and tab.count(css(".trails line")) == 5
  })
}

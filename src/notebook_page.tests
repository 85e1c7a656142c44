// These read a notebook back from the hotel.
import test_tabs { BrowserTab, css, open_tab }
import server/scenarios { becomes_true }
import ./main { play }
import ./helpers/pages { room_name }
import ./helpers/party { play_after }
import ./helpers/sample_games { duel_hands, duel_opening, duel_sequel, trio_hands, trio_opening }

with scenarios, test_tabs

fn marked(tab: BrowserTab, mark: Str) -> List<Text> {
  tab.texts(css(".window[data-mark={mark}]")).sorted()
}

test "choosing a player marks their notebook on anyone's page, and again clears it" {
  play_after(duel_hands(), duel_opening, party => {
    for seat in 0..2 {
      tab = party.tab(seat)
      expect tab.count(css("[data-mark]")) == 0
      tab.click("Bo's notebook")
      expect tab.is_visible("28 rooms possible for Bo")
      expect marked(tab, "ruled_out") == ["22", "28"] and marked(tab, "possible").size == 28

      tab.press_in("Ann's notebook", "enter")
      expect tab.is_visible("29 rooms possible for Ann") and marked(tab, "ruled_out") == ["26"]
      expect tab.attribute("Ann's notebook", "aria-pressed") == "true"
      expect tab.attribute("Bo's notebook", "aria-pressed") == "false"
      tab.press("space")
      expect tab.count(css("[data-mark]")) == 0 and not tab.screen().contains("possible for")
    }
  })
}

test "a notebook follows play, is read aloud, and can be used during a preview" {
  play_after(duel_hands(), duel_opening, party => {
    tab = party.tab(0)
    tab.click("Bo's notebook")
    party.play(duel_sequel)
    expect becomes_true(2s, () => tab.is_visible("25 rooms possible for Bo"))
    expect marked(tab, "used") == ["27"] and marked(tab, "ruled_out") == ["21", "22", "28", "30"]
    expect tab.count(css(".window .stamp.used")) == 1
    expect tab.count(css(".window .stamp.ruled_out")) == 4
    expect [20, 27, 30, 31].map(number => room_name(tab, number)) == [
      "Room 20: a cat",
      "Room 27: empty, used by Bo",
      "Room 30: a bird, ruled out for Bo",
      "Lucky room 31: empty, possible for Bo",
    ]

    tab.click(css("[data-card=mirror]"))
    tab.click("Check into room 3")
    expect room_name(tab, 21) == "Room 21: a bird, ruled out for Bo"
    tab.click("Ann's notebook")
    expect marked(tab, "ruled_out") == ["25", "26"] and tab.is_enabled("Ring the bell")
  })
}

test "notebooks can be read after resigning, and once the game is over" {
  play_after(trio_hands(), trio_opening, party => {
    tab = party.tab(2)
    for leaver in [2, 1] {
      party.resign(leaver)
      tab.reload()
      tab.click("Bo's notebook")
      expect tab.is_visible("28 rooms possible for Bo") and marked(tab, "ruled_out") == ["21", "31"]
    }

    expect tab.is_visible("Nobody wins")
  })
}

test "on a phone, touching a player's name brings their notebook into sight" {
  set_time_limit(2m)
  play_after(duel_hands(), duel_opening, party => {
    tab = party.tab(0)
    tab.resize(360, 640)
    tab.finger_down(css("li.seat-1:has(.who)"), 70.0, 15.0)
    tab.finger_up()
    expect tab.is_visible("28 rooms possible for Bo")
    expect becomes_true(2s, () => tab.bounding_box(css(".building")).y > -1.0)
  })
}

test "a used number is struck out and ticked, for its owner and for a rival" {
  play_after(duel_hands(), duel_opening + duel_sequel, party => {
    for (seat, keys) in [(0, "27 ? ?"), (1, "27 36 49")] {
      tab = party.tab(seat)
      expect tab.texts(css("li.seat-1 .key")).join(" ") == keys
        and tab.texts(css(".key s")) == ["27"]
      expect tab.count(css(".key .stamp")) == 1 and tab.count(css(".key.used .stamp.used")) == 1
    }
  })
}

test "How to play explains each mark and each chance" {
  play(() => {
    tab = open_tab("/rules")
    expect tab.is_visible("The notebook") and tab.is_visible("The risk on a card")
    expect tab.texts(css("li strong"))
      == ["Used.", "Ruled out.", "Possible.", "Rival checks out", "Rival wins", "Safe"]
  })
}

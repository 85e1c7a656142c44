// These read near misses back from "Latest turns" and the scores.
import test_tabs { BrowserTab, css }
import server/scenarios { wait }
import ./absence
import ./sample_games {
  close_game, close_hands, Party, play_after, top_floor_hands, top_floor_opening,
}

with scenarios, test_tabs

const in_20 = "So close! Your cat landed in 20, next door to lucky room 21."
const in_30 = "So close! Your cat landed in 30, next door to lucky room 31."
const in_32 = "So close! Your cat landed in 32, next door to lucky rooms 31 and 33."

// The lines under a turn, where the latest turn is 1.
fn lines_under(tab: BrowserTab, latest: Int) -> List<Text> {
  tab.texts(css(".logbook li:nth-child({latest}) p + p"))
}

// Plays a turn of `close_game`, and gives the open pages time to follow.
fn play_turn(party: Party, turn: Int) {
  party.play([close_game[turn - 1]])
  wait(1s)
}

test "each near miss gets a line under its turn as it happens, and the line stays" {
  play_after(close_hands(), close_game[..5], party => {
    tab = party.tab(0)
    expect tab.texts(css(".logbook p + p")) == []
    play_turn(party, 6)
    expect lines_under(tab, 1) == [in_20]
    play_turn(party, 7)
    expect lines_under(tab, 1) == [in_20, in_30] and tab.count(css(".toast")) == 0
    play_turn(party, 8)
    expect lines_under(tab, 1) == []

    play_turn(party, 9)
    expect lines_under(tab, 1) == ["Your cat checked out of lucky room 21!", in_32]
    expect lines_under(tab, 3) == [in_20, in_30] and lines_under(tab, 4) == [in_20]
    play_turn(party, 10)
    expect lines_under(tab, 1) == [in_32]
    play_turn(party, 11)
    expect lines_under(tab, 1) == ["Your cat checked out of lucky room 33!"]
    expect tab.texts(css(".near-miss")) == [in_32, in_32, in_20, in_30, in_20]
  })
}

test "room 51 gets a line, unless the guest's owner has resigned" {
  has_resigned = each(false, true)
  play_after(top_floor_hands(), top_floor_opening, party => {
    if has_resigned { party.players[0].send(Server.absence.resign(party.code)) }
    party.play([(:odd_rooms, 2)])
    line: Text = "So close! Your cat landed in 51, next door to lucky room 50."
    expect lines_under(party.tab(0), 1) == if has_resigned { [] } else { [line] }
  })
}

test "each player reads only their own near misses, even once the game is over" {
  play_after(close_hands(bos_numbers: [26, 35, 48]), close_game, party => {
    expect party.tab(0).texts(css(".near-miss")) == [in_32, in_32, in_20, in_30, in_20]
    expect party.tab(1).texts(css(".near-miss")) == [
      "So close! Your bird landed in 27, next door to lucky room 26.",
      "So close! Your bird landed in 34, next door to lucky room 35.",
    ]
  })
}

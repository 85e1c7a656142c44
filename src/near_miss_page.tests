// These read near misses back from "Latest turns" and the scores.
import test_tabs { BrowserTab, css, open_tab }
import server/scenarios { kill, start, wait }
import ./hotel_view { GameView }
import ./main { play }
import ./helpers/party { Party, play_after, start_game }
import ./helpers/sample_games { close_game, close_hands, top_floor_hands, top_floor_opening }
import ./helpers/stacked_deal { restack }

with scenarios, test_tabs

const in_20 = "So close! Your cat landed in 20, next door to lucky room 21."
const in_30 = "So close! Your cat landed in 30, next door to lucky room 31."
const in_32 = "So close! Your cat landed in 32, next door to lucky rooms 31 and 33."

// The lines under a turn, where the latest turn is 1.
fn lines_under(tab: BrowserTab, latest: Int) -> List<Text> {
  tab.texts(css(".logbook li:nth-child({latest}) p + p"))
}

fn scores(tab: BrowserTab) -> List<Text> { tab.texts(css(".scores small")) }

// Plays a turn of `close_game`, and gives the open pages time to follow.
fn play_turn(party: Party, turn: Int) {
  party.play([close_game[turn - 1]])
  wait(1s)
}

test "each near miss gets a line under its turn as it happens, and the line stays" {
  play_after(close_hands(), close_game[..5], party => {
    tab = party.tab(0)
    expect tab.texts(css(".logbook p + p")) == []
    play_turn(party, 6)
    expect lines_under(tab, 1) == [in_20]
    play_turn(party, 7)
    expect lines_under(tab, 1) == [in_20, in_30] and tab.count(css(".toast")) == 0
    play_turn(party, 8)
    expect lines_under(tab, 1) == []

    play_turn(party, 9)
    expect lines_under(tab, 1) == ["Your cat checked out of lucky room 21!", in_32]
    expect lines_under(tab, 3) == [in_20, in_30] and lines_under(tab, 4) == [in_20]
    play_turn(party, 10)
    expect lines_under(tab, 1) == [in_32]
    play_turn(party, 11)
    expect lines_under(tab, 1) == ["Your cat checked out of lucky room 33!"]
    expect tab.texts(css(".near-miss")) == [in_32, in_32, in_20, in_30, in_20]
  })
}

test "a player's score counts their near misses as they happen" {
  play_after(close_hands(), close_game[..4], party => {
    tab = party.tab(0)
    for (turn, score) in [
      (5, "0 of 2 checkouts"),
      (6, "0 of 2 checkouts, 1 near miss"),
      (7, "0 of 2 checkouts, 3 near misses"),
      (8, "0 of 2 checkouts, 3 near misses"),
      (9, "1 of 2 checkouts, 4 near misses"),
      (10, "1 of 2 checkouts, 5 near misses"),
      (11, "2 of 2 checkouts, 5 near misses"),
    ] {
      play_turn(party, turn)
      expect scores(tab) == [score, "0 of 2 checkouts"]
    }
  })
}

test "the count outlasts the logbook's last page, and a restart" {
  play_after(close_hands(), close_game[..9], party => {
    party.skip(46)
    for is_restarted in [false, true] {
      if is_restarted {
        kill()
        start([])
      }

      tab = party.tab(0)
      expect tab.count(css(".logbook li")) == 40 and tab.count(css(".logbook p")) == 0
      expect scores(tab)[0] == "1 of 2 checkouts, 4 near misses"
    }
  })
}

test "a player who resigns keeps their lines, but their score has no count" {
  play_after(close_hands(), close_game[..7], party => {
    party.resign(0)
    tab = party.tab(0)
    expect tab.texts(css(".near-miss")) == [in_20, in_30, in_20] and scores(tab)[0] == "Resigned"
  })
}

test "room 51 gets a line and is counted, unless the guest's owner has resigned" {
  has_resigned = each(false, true)
  play_after(top_floor_hands(), top_floor_opening, party => {
    if has_resigned { party.resign(0) }
    party.play([(:odd_rooms, 2)])
    line: Text = "So close! Your cat landed in 51, next door to lucky room 50."
    tab = party.tab(0)
    expect lines_under(tab, 1) == if has_resigned { [] } else { [line] }
    expect scores(tab)[0] == if has_resigned { "Resigned" } else { "0 of 2 checkouts, 1 near miss" }
  })
}

test "each player reads only their own near misses, even once the game is over" {
  play_after(close_hands(bos_numbers: [26, 35, 48]), close_game, party => {
    (anns, bos) = (party.tab(0), party.tab(1))
    expect scores(anns) == ["2 of 2 checkouts, 5 near misses", "0 of 2 checkouts"]
    expect scores(bos) == ["2 of 2 checkouts", "0 of 2 checkouts, 2 near misses"]
    expect anns.texts(css(".near-miss")) == [in_32, in_32, in_20, in_30, in_20]
    expect bos.texts(css(".near-miss")) == [
      "So close! Your bird landed in 27, next door to lucky room 26.",
      "So close! Your bird landed in 34, next door to lucky room 35.",
    ]
  })
}

// What Ann is sent and shown after each turn.
fn seen_by_ann(party: Party) -> List<(GameView, List<Text>)> {
  var seen = List<(GameView, List<Text>)>()
  tab = party.tab(0)
  for turn in 1..=close_game.size {
    play_turn(party, turn)
    game = GameView { ..party.game(0), turn_ends: Moment.epoch() }
    expect tab.count(css(".logbook li")) == turn
    seen.push((game, tab.texts(css(".scores, .logbook"))))
  }

  seen
}

test "Ann can't tell whether Bo has had a near miss" {
  set_time_limit(2m)
  play_after(close_hands(), [], party => {
    without_any = seen_by_ann(party)
    restack(close_hands(bos_numbers: [26, 35, 48]))
    other = start_game(party.players)
    expect seen_by_ann(other) == without_any
    expect other.game(1).my_near_misses.size == 2
  })
}

test "on a phone, the lines and the count fit" {
  set_time_limit(2m)
  play_after(close_hands(), close_game[..9], party => {
    tab = party.tab(0)
    tab.resize(360, 800)
    expect tab.is_visible(in_32) and scores(tab)[0] == "1 of 2 checkouts, 4 near misses"
    for part in ["html", ".scores", ".seat-0 .who", ".logbook ol"] {
      expect not tab.overflows_horizontally(css(part))
    }
  })
}

test "How to play says what a near miss is" {
  play(() => {
    expect open_tab("/rules").screen().contains("is a near miss, which only you are told of.")
  })
}

// A device's clock may be wrong. A scene's browsers all follow the simulated clock, so these tests
// make the server's differ from it instead.
import test_tabs { css }
import server/scenarios { wait }
import ./absence
import ./main
import ./helpers/party { start_duel }

with scenarios, test_tabs

// Like `main.play`, but each device's clock is this far behind the server's.
fn play_with_lag(lag: Duration, scene: fn()) {
  scenarios.run(shifted_main, settings: main.scene_settings() + ["LAG_MS={lag.ms()}"], scene)
}

fn shifted_main() -> u8 {
  lag_ms = Env.get("LAG_MS")?.to_int() else panic("LAG_MS is set")
  with Clock = ShiftedClock { by: Duration.from_ms(lag_ms) } { main.main() }
}

shared type ShiftedClock { by: Duration }

ShiftedClock is Clock {
  forward monotonic, monotonic_micros

  fn now(self) -> Moment { Clock.now() + @by }
}

test "a player whose clock is five minutes slow is shown the time that they really have" {
  play_with_lag(5m, () => {
    party = start_duel()
    (first, _) = party.next_to_play()
    tab = party.tab(first)
    wait(90s)
    expect tab.texts(css("[role=timer]")) == ["0:30"]
  })
}

test "whatever their clocks say, both players see the time run out just when a skip is accepted" {
  set_time_limit(2m)
  play_with_lag(each(-25h, -5m, -20s, 20s, 5m, 25h), () => {
    party = start_duel()
    (first, second) = party.next_to_play()
    tabs = [party.tab(0), party.tab(1)]
    for turn, (late, rival) in [(first, second), (second, first)] {
      skipping = Server.absence.skip(party.code, turn + 1)
      wait(117s)
      expect tabs.all(tab => tab.texts(css("[role=timer]")) == ["0:03"])
      expect party.send(rival, skipping) fails e and e.message.contains("still have time")

      wait(4s)
      expect tabs[late].is_visible("Time's up. Play before you're skipped.")
      expect tabs[rival].has_text(css("main header"), "Skip ")
      party.send(rival, skipping)
    }
  })
}

test "the countdown stays right if the server's time comes late, or not at all" {
  play_with_lag(5m, () => {
    party = start_duel()
    (first, _) = party.next_to_play()
    tab = party.tab(first)
    tab.set_network(
      each(:late_reply(1500ms), :lost_request(99)),
      only: "/_calls/absence/server_time",
    )
    wait(50s)
    expect tab.texts(css("[role=timer]")) == ["1:10"] and tab.count(css("[role=alert] *")) == 0
  })
}

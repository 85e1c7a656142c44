// What an earlier build saved still opens and plays.
import server/scenarios
import ./helpers/old_store { old_slow_game, play_on_old_data }

test "a game that an earlier build saved can be played to its end" with scenarios {
  play_on_old_data(() => {
    party = old_slow_game()
    expect party.game().resigned == [1]
    expect not party.play_out().winners.is_empty()
  })
}

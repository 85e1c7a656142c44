// What an earlier build saved still opens and plays.
import server/scenarios
import ./dealing { game_seen_by }
import ./turns { play_out }
import ./helpers/accounts { signed_in }
import ./helpers/old_store { play_on_old_data, slow_game }

test "a game that an earlier build saved can be played to its end" with scenarios {
  play_on_old_data(() => {
    (bo, cy) = (signed_in("bo"), signed_in("cy"))
    code = slow_game(bo)
    expect game_seen_by(bo, code).resigned == [1]
    expect not play_out([bo, cy], code).winners.is_empty()
  })
}

// old_data.journal is the store that a scene left on the build at 9c58606. It has Ann, Bo, Cy,
// "You", and Mal, whose name ends in U+202E. These games were played in it, a minute apart:
// - "The Ritz", in which Mal beat Bo by `sample_games.close_game`.
// - "Before", which Ann ended by resigning to Cy.
// - "Slow game", which was dealt to Bo, Ann and Cy, and is still waiting for Bo.
// - "After", which Cy ended by resigning to Ann. She then resigned from "Slow game".
import server/scenarios { move_clock, start }
import ../hotels
import ../main
import ./accounts { signed_in }
import ./party { Party }

const journal: [u8] = embed "old_data.journal"

// Like `main.play`, but the server starts on that store, three days after it was saved. Every scene
// uses the same idempotency keys, so the ones that it holds have to have expired.
pub fn play_on_old_data(scene: fn()) {
  files = [("data/state.0", journal)]
  scenarios.run(main.main, autostart: false, settings: main.scene_settings(), files: files, () => {
    move_clock(72h)
    start([])
    scene()
  })
}

pub fn old_slow_game() -> Party {
  players = ["bo", "ann", "cy"].map(name => signed_in(name))
  Party { code: players[0].send(Server.hotels.mine()).current[0].code, players }
}

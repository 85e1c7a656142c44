// Saved rows, for a test that fills a State by hand. `game_with` makes a Game, and is in
// game.tests because only that module may set a Game's fields.
import ../hotel { Hotel, Player }

// A lobby that opened at `Moment.epoch()`. "zeno" is a robot, and the first person is the host.
pub fn lobby_with(seated: [Str], removed: List<Text> = []) -> Hotel {
  players = seated.map(id => Player { id, name: id, is_robot: id == "zeno" })
  host_id = players.first_where(player => not player.is_robot)?.id else panic("it needs a host")
  Hotel { name: "The Ritz", host_id, pace: :brisk, stage_began: Moment.epoch(), players, removed }
}

// A hotel is where a group of friends plays one game. Its players may see all of this but
// `removed`, which is for the host.
import server/store
import ../share/house_rules { max_players, Pace, Seat }
import ./game { Game }

pub type HotelName = Text
  where not it.is_blank() and it.char_count() <= 40, "Enter a name of up to 40 characters."

// A person's `id` is their account's.
pub data Player { id: Text, name: Text, is_robot: Bool = false }

// A player's place in `players` is their seat, which is also the order of play.
//
// A hotel goes through stages: its lobby, then each turn, and then the end of its game. Whatever
// happens within one leaves `stage_began` alone, such as taking a seat or asking for a rematch.
pub data Hotel {
  name: HotelName,
  host_id: Text,
  pace: Pace,
  players: List<Player>,
  game: Game? = none,        // It's none until the deal.
  stage_began: Moment,       // When it was opened, this turn began, or the game ended.
  rematch: Text? = none,     // The code of the hotel that its players went on to.
  removed: List<Text> = [],  // The ids of the people whom the host is keeping out.
  resigned_at: Map<Seat, Moment> = Map(),
} where players.size <= max_players

pub fn Hotel.seat_of(self, player_id: Str) -> Seat? {
  claim match result {
    some(seat) => @players.get(seat)?.id == player_id
    none => every player in @players { player.id != player_id }
  }

  Seat.of(try @players.find_where(player => player.id == player_id))
}

pub fn Hotel.has_player(self, player_id: Str) -> Bool { @seat_of(player_id) is not none }

// Returns none unless the game is waiting for a robot.
pub fn Hotel.robot_to_play(self) -> Player? {
  game = try @game
  player = try @players.get(game.current)
  if player.is_robot and not game.is_over() { player } else { none }
}

pub fn Hotel.turn_ends(self) -> Moment { @stage_began + @pace.turn_time }

// When that player resigned, or else when the game ended. It's none until then.
pub fn Hotel.finished_at(self, seat: Seat) -> Moment? {
  game = try @game
  if game.resigned.has(seat) { return @resigned_at.get(seat) }
  if game.is_over() { @stage_began } else { none }
}

// ## How a hotel is saved, and was by earlier builds

pub Hotel is store.Row {
  version = 2
  stage_began as "changed"

  // Version 1 didn't save when someone resigned, and listed their game by `changed`. They keep
  // that date, so the game stays where it was in their list.
  fn upgrade(take old: HotelV1) -> Hotel {
    HotelV1 { name, host_id, pace, players, game, changed, rematch, removed } = take old
    resigned_at = Map.of(game?.resigned else [], seat => (seat, changed))
    stage_began = changed
    Hotel { name, host_id, pace, players, game, stage_began, rematch, removed, resigned_at }
  }
}

data HotelV1 {
  name: HotelName,
  host_id: Text,
  pace: Pace,
  players: List<Player>,
  game: Game? = none,
  changed: Moment,
  rematch: Text? = none,
  removed: List<Text> = [],
} where players.size <= max_players

pub HotelV1 is store.Row

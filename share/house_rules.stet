// The numbers that shape a game, which the server enforces and the page explains.

pub const min_players = 2
pub const max_players = 6
pub const numbers_dealt = 3
pub const checkouts_to_win = 2

// This stops a game that nobody is trying to win from filling the server.
pub const max_turns = 1_000

// A player's place in the order of play.
pub type Seat = Int where 0 <= it < max_players

pub type CheckInRoom = Int where 1 <= it < 10, "A new guest needs a room below ten."

// No card reaches these from a room below ten, so a guest needs at least two moves.
pub const lowest_lucky = 21
pub const highest_lucky = 50
pub type LuckyNumber = Int where lowest_lucky <= it <= highest_lucky

// How long a player has for a turn before the others may skip it.
pub table Pace | label: Str                   | turn_time: Duration {
  brisk        | "Together: 2 minutes a turn" | 2m
  leisurely    | "At leisure: a day a turn"   | 24h
}

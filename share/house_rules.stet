// The numbers that shape a game, which the server enforces and the page explains.

pub const max_players = 6

// How long a player has for a turn before the others may skip it.
pub table Pace | label: Str                   | turn_time: Duration {
  brisk        | "Together: 2 minutes a turn" | 2m
  leisurely    | "At leisure: a day a turn"   | 24h
}

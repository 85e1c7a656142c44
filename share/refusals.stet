// Why someone can't take a seat. The server refuses in these words, and the lobby shows them in
// place of "Take a seat".
pub const removed = "The host removed you from this hotel."
pub const already_dealt = "This game has already begun."
pub const full = "Every seat is taken."

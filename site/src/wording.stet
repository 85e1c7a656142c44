// The sentences that tell a player how their game stands.
import ../../share/guests { Guest }
import ../../share/house_rules { checkouts_to_win, Seat }
import ../../share/names { Name }
import ../../src/hotel_view { GameView, HotelView }
import ../../src/near_misses { NearMiss }
import ./tokens { animal }

pub fn name_of(hotel: HotelView, seat: Seat) -> Name {
  hotel.players.get(seat)?.name else "Someone"
}

// For the start of a sentence.
pub fn subject(hotel: HotelView, seat: Seat) -> Text {
  if seat == hotel.my_seat { "You" } else { "{name_of(hotel, seat)}" }
}

pub fn checkout(hotel: HotelView, guest: Guest) -> Text {
  whose = if guest.seat == hotel.my_seat { "Your" } else { "{name_of(hotel, guest.seat)}'s" }
  "{whose} {animal(guest.seat)} checked out of lucky room {guest.room}!"
}

// `seat` is the reader's, since nobody is told of a rival's near miss.
pub fn near_miss(seat: Seat, miss: NearMiss) -> Text {
  rooms = if miss.next_to.size == 1 { "room" } else { "rooms" }
  numbers = listed(miss.next_to.map(number => "{number}"))
  "So close! Your {animal(seat)} landed in {miss.room}, next door to lucky {rooms} {numbers}."
}

// One card can take a player past the checkouts that they need.
pub fn score(checkouts: Int) -> Text {
  if checkouts > checkouts_to_win { return "{checkouts} checkouts" }
  "{checkouts} of {checkouts_to_win} checkouts"
}

pub fn headline(hotel: HotelView, game: GameView) -> Text {
  if game.is_over {
    rivals = game.winners.filter(seat => seat != game.my_seat).map(seat => name_of(hotel, seat))
    return outcome(game.winners.has(game.my_seat), rivals)
  }

  if game.current == game.my_seat { "Your turn" } else { "{name_of(hotel, game.current)}'s turn" }
}

pub fn outcome(has_won: Bool, other_winners: [Name]) -> Text {
  others = listed(other_winners.map(name => "{name}"))
  match (has_won, other_winners.size) {
    (true, 0) => "You win!"
    (true, _) => "You share the win with {others}"
    (false, 0) => "Nobody wins"
    (false, 1) => "{others} wins"
    (false, _) => "{others} share the win"
  }
}

expect outcome(true, ["Bo"]) == "You share the win with Bo"
expect outcome(false, ["Bo", "Cy"]) == "Bo and Cy share the win"

// `locale.list` would put a comma before the "and".
pub fn listed(items: [Text]) -> Text {
  if items.size <= 2 { return items.join(" and ") }
  last = items.size - 1
  "{items[..last].join(", ")} and {items[last]}"
}

expect listed(["Bo", "Cy", "Di", "Ed", "Flo"]) == "Bo, Cy, Di, Ed and Flo"

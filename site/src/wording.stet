// The words for how a game stands: whose turn it is, the scores, the result, and the news of a
// checkout or a near miss. Labels, advice and the logbook's other lines are with their views.
import ../../share/guests { Guest }
import ../../share/house_rules { checkouts_to_win, max_turns, Seat }
import ../../share/names { Name }
import ../../src/hotel_view { GameView, HotelView }
import ../../src/hotels { Standing }
import ../../src/near_misses { NearMiss }
import ./tokens { animal }

// ## Whose turn it is, or who won

// For the top of a game's page, and its tab's title.
pub fn headline(hotel: HotelView, game: GameView) -> Text {
  if game.is_over {
    rivals = game.winners.filter(seat => seat != game.my_seat).map(seat => name_of(hotel, seat))
    return outcome(game.winners.has(game.my_seat), rivals)
  }

  if game.current == game.my_seat { own_turn } else { turn_of(name_of(hotel, game.current)) }
}

// For a hotel's badge on the first screen.
pub fn badge(standing: Standing) -> Text {
  match standing {
    :in_lobby => "In the lobby"
    :my_turn => own_turn
    :waiting_for(name) => turn_of(name)
    :resigned => "You resigned"
    :over(has_won, others) => outcome(has_won, others)
  }
}

const own_turn = "Your turn"

fn turn_of(name: Name) -> Text { "{name}'s turn" }

fn outcome(has_won: Bool, other_winners: [Name]) -> Text {
  others = listed(other_winners.map(name => "{name}"))
  match (has_won, other_winners.size) {
    (true, 0) => "You win!"
    (true, _) => "You share the win with {others}"
    (false, 0) => "Nobody wins"
    (false, 1) => "{others} wins"
    (false, _) => "{others} share the win"
  }
}

expect outcome(true, ["Bo"]) == "You share the win with Bo"
expect outcome(false, ["Bo", "Cy"]) == "Bo and Cy share the win"

// Why a game is over: a line for each winner, or else one for why there's none.
pub fn results(hotel: HotelView, game: GameView) -> List<Text> {
  if game.winners.is_empty() {
    if game.turn <= max_turns { return ["Too few people are left to play"] }
    return ["The hotel has closed after {max_turns.with_commas()} turns"]
  }

  game.winners.map(seat => {
    rooms = game.checked_out.filter(guest => guest.seat == seat).map(guest => "{guest.room}")
    "{subject(hotel, seat)} checked out of {listed(rooms)}"
  })
}

// ## A player's score

pub fn score(game: GameView, seat: Seat) -> Text {
  if game.resigned.has(seat) { return "Resigned" }
  checkouts = game.checked_out.count(guest => guest.seat == seat)

  // One card can take a player past the checkouts that they need.
  if checkouts > checkouts_to_win { return "{checkouts} checkouts" }
  "{checkouts} of {checkouts_to_win} checkouts"
}

// What follows the reader's own score. A rival's count would hint at their numbers, so the page is
// never sent it.
pub fn near_miss_count(game: GameView, seat: Seat) -> Text? {
  count = game.my_near_misses.size
  if seat != game.my_seat or game.resigned.has(seat) or count == 0 { return none }
  count.with_noun("near miss", "near misses")
}

// ## News

pub fn checkout(hotel: HotelView, guest: Guest) -> Text {
  whose = if guest.seat == hotel.my_seat { "Your" } else { "{name_of(hotel, guest.seat)}'s" }
  "{whose} {animal(guest.seat)} checked out of lucky room {guest.room}!"
}

// `seat` is the reader's, since nobody is told of a rival's near miss.
pub fn near_miss(seat: Seat, miss: NearMiss) -> Text {
  rooms = if miss.next_to.size == 1 { "room" } else { "rooms" }
  numbers = listed(miss.next_to.map(number => "{number}"))
  "So close! Your {animal(seat)} landed in {miss.room}, next door to lucky {rooms} {numbers}."
}

// ## Names and lists

pub fn name_of(hotel: HotelView, seat: Seat) -> Name {
  hotel.players.get(seat)?.name else "Someone"
}

// For the start of a sentence.
pub fn subject(hotel: HotelView, seat: Seat) -> Text {
  if seat == hotel.my_seat { "You" } else { "{name_of(hotel, seat)}" }
}

// `locale.list` would put a comma before the "and".
pub fn listed(items: [Text]) -> Text {
  if items.size <= 2 { return items.join(" and ") }
  last = items.size - 1
  "{items[..last].join(", ")} and {items[last]}"
}

expect listed(["Bo", "Cy", "Di", "Ed", "Flo"]) == "Bo, Cy, Di, Ed and Flo"

import big
import ./rooms

fn moves(card: Card) -> Text {
  [1, 2, 9, 10, 11, 20, 21, 40].map(n => "{card.move(rooms.numbered(n))}").join(" ")
}

expect moves(:next_door) == "2 3 10 11 12 21 22 41"
expect moves(:three_along) == "4 5 12 13 14 23 24 43"
expect moves(:elevator) == "11 12 19 20 21 30 31 50"
expect moves(:double) == "2 4 18 20 22 40 42 80"
expect moves(:odd_rooms) == "1 3 17 19 21 39 41 79"
expect moves(:neighbors) == "2 1 10 9 12 19 22 39"
expect moves(:mirror) == "10 9 2 1 20 11 30 31"
expect moves(:staircase) == "11 12 19 20 1 10 31 30"
expect moves(:carousel) == "10 1 8 9 20 19 30 39"

test "a move is exact far beyond 64 bits" {
  var room = rooms.numbered(1)
  for _ in 0..100 { room = Card.double.move(room) }
  expect "{room}" == "1267650600228229401496703205376"
  expect "{Card.neighbors.move(room)}" == "1267650600228229401496703205375"
  expect "{Card.staircase.move(room)}" == "1267650600228229401496703205366"
}

test "a card that trades rooms is undone by playing it again" (power: u8, offset: u8) {
  card = each(Card.neighbors, Card.mirror, Card.staircase)
  room: Room = big.Integer.from_int(3).pow(power).add_int(offset)
  expect card.move(room) != room and card.move(card.move(room)) == room
}

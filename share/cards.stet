// The cards. The server moves guests by them, and the page uses the same code to preview a move.
import ./rooms { place_in_block, Room }

pub table Card | title: Str    | rule: Str {
  next_door    | "Next door"   | "Everyone goes up one room."
  three_along  | "Three along" | "Everyone goes up three rooms."
  elevator     | "Elevator"    | "Everyone goes up ten rooms."
  double       | "Double"      | "Everyone doubles their room number."
  odd_rooms    | "Odd rooms"   | "Everyone doubles their room number, less one."
  neighbors    | "Neighbors"   | "Each odd room trades with the even one after it."
  mirror       | "Mirror"      | "Each floor is reversed, left to right."
  staircase    | "Staircase"   | "Floors trade in pairs: first with second, third with fourth."
  carousel     | "Carousel"    | "Everyone goes back one room, wrapping round on their floor."
}

// Each card's rule, for whole numbers of any size.
pub spec fn destination(card: Card, n: Int) -> Int {
  match card {
    :next_door => n + 1
    :three_along => n + 3
    :elevator => n + 10
    :double => 2 * n
    :odd_rooms => 2 * n - 1
    :neighbors => if n % 2 == 1 { n + 1 } else { n - 1 }
    :mirror => (n - 1) / 10 * 20 + 11 - n
    :staircase => if (n - 1) / 10 % 2 == 0 { n + 10 } else { n - 10 }
    :carousel => if n % 10 == 1 { n + 9 } else { n - 1 }
  }
}

// Returns the room that this card sends the guest in `room` to.
pub fn Card.move(self, room: Room) -> Room {
  claim result.value() == destination(self, room.value())
  claim never panics except ["deep recursion"]

  match self {
    :next_door => room.add_int(1)
    :three_along => room.add_int(3)
    :elevator => room.add_int(10)
    :double => room.mul_int(2)
    :odd_rooms => room.mul_int(2).sub_int(1)
    :neighbors => room.add_int(if place_in_block(room, 2) == 0 { 1 } else { -1 })
    :mirror => room.add_int(9 - 2 * place_in_block(room, 10))
    :staircase => room.add_int(if place_in_block(room, 20) < 10 { 10 } else { -10 })
    :carousel => room.add_int(if place_in_block(room, 10) == 0 { 9 } else { -1 })
  }
}

// No card sends the guests of two rooms to the same one.
pub proof fn keeps_guests_apart(card: Card, a: Room, b: Room) {
  claim if a != b { card.move(a) != card.move(b) }

  a.equals_by_value(b)
  card.move(a).equals_by_value(card.move(b))
}

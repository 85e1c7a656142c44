// What a card does to a hotel's guests. None of this needs another player's secrets.
import ./cards { Card }
import ./house_rules { CheckInRoom, LuckyNumber, Seat }
import ./rooms { Room }

// `arrived` is the turn on which they checked in, and `seat` is their owner's.
pub data Guest { key arrived: Int, seat: Seat, room: Room }

pub spec fn are_apart(guests: [Guest]) -> Bool {
  every i in 0..guests.size {
    every j in 0..i { guests[i].room != guests[j].room }
  }
}

pub proof fn apart_by_number(guests: [Guest]) {
  claim are_apart(guests) == every i in 0..guests.size {
    every j in 0..i { guests[i].room.value() != guests[j].room.value() }
  }

  prove every a in guests {
    every b in guests { (a.room == b.room) == (a.room.value() == b.room.value()) }
  } by {
    a.room.equals_by_value(b.room)
  }
}

pub fn Guest.is_in(self, number: Int) -> Bool {
  claim result == (@room.value() == number)

  @room.to_int() == number
}

pub fn Guest.is_in_any(self, numbers: [LuckyNumber]) -> Bool {
  numbers.any(number => @is_in(number))
}

pub fn Guest.moved_by(self, card: Card) -> Guest {
  claim result.room.value() == cards.destination(card, @room.value())
  claim result.seat == @seat and result.arrived == @arrived

  Guest { ..self, room: card.move(@room) }
}

pub fn move_all(guests: [Guest], card: Card) -> List<Guest> {
  claim result.size == guests.size
  claim every i in 0..guests.size { result[i] == guests[i].moved_by(card) }
  claim if are_apart(guests) { are_apart(result) }

  moved = guests.map(guest => guest.moved_by(card))
  proof apart_by_number(guests)
  proof apart_by_number(moved)
  moved
}

// The empty rooms below ten.
pub fn vacancies(guests: [Guest]) -> List<CheckInRoom> {
  claim every number in 1..10 {
    result.has(number) == (every guest in guests { guest.room.value() != number })
  }

  below_ten: List<CheckInRoom> = [1, 2, 3, 4, 5, 6, 7, 8, 9]
  below_ten.filter(number => not guests.any(guest => guest.is_in(number)))
}

// Those of a player's lucky numbers that they haven't yet used for a checkout.
pub fn unused(lucky: [LuckyNumber], seat: Seat, checked_out: [Guest]) -> List<LuckyNumber> {
  lucky.filter(number => not checked_out.any(guest => guest.seat == seat and guest.is_in(number)))
}

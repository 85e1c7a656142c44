// Rooms are numbered from 1 without end, and there are ten on each floor.
import big

pub type Room = big.Integer where not it.negative and not it.is_zero()

pub const per_floor = 10

pub fn numbered(number: Int) -> Room {
  require number >= 1
  claim result.value() == number

  big.Integer.from_int(number)
}

// Takes the rooms in blocks of `size`, and returns this one's place in its block, counting from 0.
pub fn place_in_block(room: Room, size: Int) -> Int {
  require size >= 1
  claim result == (room.value() - 1) % size

  division = room.sub_int(1).div_rem_floor(big.Integer.from_int(size)) else never
  division.remainder.to_int() else never
}

pub fn with_commas(room: Room) -> Text {
  digits = room.decimal()
  var grouped = ""
  for i, digit in digits.bytes {
    if i > 0 and (digits.size - i) % 3 == 0 { grouped.add(",") }
    grouped.push_char(Char(digit))
  }

  grouped
}

expect with_commas(numbered(999)) == "999"
expect with_commas(numbered(10).pow(21)) == "1,000,000,000,000,000,000,000"

// What everyone at the table can tell about one player's lucky numbers.
import ./house_rules { highest_lucky, lowest_lucky, LuckyNumber, numbers_dealt, Seat }

// Any room that could be lucky, and is in neither list, is ruled out.
pub data Notebook { key seat: Seat, used: List<LuckyNumber>, possible: List<LuckyNumber> }
  where used.size + possible.size >= numbers_dealt

pub type Mark = used | ruled_out | possible

// Returns none for a room that can't be anyone's lucky number.
pub fn Notebook.mark(self, room: Int) -> Mark? {
  number = try LuckyNumber.of(room)
  if @used.has(number) { return :used }
  if @possible.has(number) { :possible } else { :ruled_out }
}

pub fn all_lucky_numbers() -> List<LuckyNumber> {
  claim every number: LuckyNumber { result.has(number) }

  List.filled_by(highest_lucky - lowest_lucky + 1, i => LuckyNumber(lowest_lucky + i))
}

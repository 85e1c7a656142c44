import ./house_rules { LuckyNumber }
import ./notebook { all_lucky_numbers }
import ./rooms

fn percent_of(ways: Int, out_of: Int) -> Int { Chance { ways, out_of }.percent() }

test percent_of {
  0, 30       => 0
  1, 126      => 1
  1, 8        => 13
  1249, 10000 => 12
  199, 200    => 99
  4059, 4060  => 99
  4060, 4060  => 100
}

fn placed(occupants: [(Int, Int)]) -> List<Guest> {
  occupants.map(((seat, room)) => Guest { arrived: room, seat, room: rooms.numbered(room) })
}

fn notebook_of(seat: Seat, ruled_out: [LuckyNumber]) -> Notebook {
  Notebook { seat, used: [], possible: all_lucky_numbers().filter(room => not ruled_out.has(room)) }
}

fn Chance.equals(self, ways: Int, out_of: Int) -> Bool { @ways * out_of == ways * @out_of }

test "chances are exact fractions, for one rival or two" {
  (guests, bo) = (placed([(0, 26), (1, 28), (1, 22)]), notebook_of(1, [22, 28]))
  odd_rooms = of_card(:odd_rooms, guests, [bo])
  expect odd_rooms.checks_out.equals(3, 28) and odd_rooms.wins.ways == 0
  carousel = of_card(:carousel, guests, [bo])
  expect carousel.checks_out.equals(13, 63) and carousel.wins.equals(1, 126)

  rivals = [notebook_of(1, [21, 31]), notebook_of(2, [])]
  three = placed([(0, 27), (1, 31), (2, 17), (1, 13)])
  expect of_card(:odd_rooms, three, rivals).checks_out.equals(11, 56)
  expect of_card(:elevator, three, rivals).checks_out.equals(2, 7)
  expect of_card(:staircase, three, rivals).is_safe()
}

// The expected numbers were worked out in Python.
test "a full table's chances don't overflow" {
  guests = placed(List.filled_by(30, i => (1 + i % 5, 11 + i)))
  risk = of_card(:elevator, guests, List.filled_by(5, i => notebook_of(i + 1, [])))
  expect risk.checks_out
    == Chance { ways: 1_069_172_183_691_877_376, out_of: 1_103_138_819_977_600_000 }
  expect risk.wins.ways == 428_239_340_220_800_000
  expect risk.checks_out.percent() == 97 and risk.wins.percent() == 39
}

// A rival with a few possible rooms, of which Next door reaches those that are true.
type Reached = List<Bool> where 3 <= it.size <= 6
data Rival { has_checked_out: Bool, reached: Reached }

// How many checkouts the card gives, for each set of rooms that the rival could have.
fn Rival.outcomes(self) -> List<Int> {
  var outcomes = List<Int>()
  for bits in 0..1 << @reached.size {
    chosen = List.filled_by(@reached.size, i => i).filter(i => (bits >> i) & 1 == 1)
    if chosen.size == 3 - @checkouts() { outcomes.push(chosen.count(i => @reached[i])) }
  }

  outcomes
}

fn Rival.checkouts(self) -> Int {
  if @has_checked_out { 1 } else { 0 }
}

test "a risk matches a count of every possible deal" (rivals: [Rival; 3]) {
  var notebooks = List<Notebook>(), occupants = List<(Int, Int)>(), deals = [(false, false)].list()
  for seat, rival in rivals {
    possible = List.filled_by(rival.reached.size, i => LuckyNumber(22 + 7 * seat + i))
    notebooks.push(Notebook { seat, used: if rival.has_checked_out { [50] } else { [] }, possible })

    // The other rooms get a guest too, but it's someone else's.
    for i, room in possible {
      occupants.push((if rival.reached[i] { seat } else { 5 }, room - 1))
    }

    deals = deals.flat_map(((checks_out, wins)) => {
      rival.outcomes().map(hits => (checks_out or hits > 0, wins or hits + rival.checkouts() >= 2))
    })
  }

  risk = of_card(:next_door, placed(occupants), notebooks)
  expect risk.checks_out == Chance { ways: deals.count(deal => deal.0), out_of: deals.size }
  expect risk.wins == Chance { ways: deals.count(deal => deal.1), out_of: deals.size }
}

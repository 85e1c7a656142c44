// The chance that a card helps a rival, going only by the notebooks. The page shows it on each
// card, and the robots choose by it.
import ./cards { Card }
import ./guests { Guest, move_all }
import ./house_rules { checkouts_to_win, numbers_dealt, Seat }
import ./notebook { Notebook }

// `out_of` counts the ways in which the rivals' unused numbers could have been dealt, so it's the
// same for every card in a hand. Five rivals make it 4,060 to the fifth at most, which fits an Int.
pub data Chance { ways: Int, out_of: Int } where 0 <= ways <= out_of and out_of > 0

pub fn Chance.percent(self) -> Int {
  nearest = Int((200 * i128(@ways) + @out_of) / (2 * i128(@out_of)))
  if @ways < @out_of { min(nearest, 99) } else { 100 }
}

// Each is the chance that at least one rival does.
pub data Risk { checks_out: Chance, wins: Chance }

pub fn Risk.is_safe(self) -> Bool { @checks_out.ways == 0 and @wins.ways == 0 }

// The notebooks of the other players who haven't resigned.
pub fn rivals_of(seat: Seat, notebooks: [Notebook], resigned: [Seat]) -> List<Notebook> {
  notebooks.filter(notebook => notebook.seat != seat and not resigned.has(notebook.seat))
}

// Whether this is a rival's guest, in a room that's possible for that rival.
pub fn may_check_out(guest: Guest, rivals: [Notebook]) -> Bool {
  rivals.any(rival => rival.seat == guest.seat and guest.is_in_any(rival.possible))
}

pub fn of_card(card: Card, guests: [Guest], rivals: [Notebook]) -> Risk {
  landed = move_all(guests, card).filter(guest => may_check_out(guest, rivals))
  var deals = 1, with_no_checkout = 1, with_no_win = 1
  for rival in rivals {
    reached = rival.possible.count(room => {
      landed.any(guest => guest.seat == rival.seat and guest.is_in(room))
    })

    (missed, unused) = (rival.possible.size - reached, numbers_dealt - rival.used.size)
    deals *= combinations(rival.possible.size, unused)
    with_no_checkout *= combinations(missed, unused)
    with_no_win *= sets_with_fewer(checkouts_to_win - rival.used.size, reached, missed, unused)
  }

  Risk {
    checks_out: Chance { ways: deals - with_no_checkout, out_of: deals },
    wins: Chance { ways: deals - with_no_win, out_of: deals },
  }
}

// Counts the sets of `size` rooms that have fewer than `limit` of the reached ones.
fn sets_with_fewer(limit: Int, reached: Int, missed: Int, size: Int) -> Int {
  var sets = 0
  for hits in 0..limit {
    sets += combinations(reached, hits) * combinations(missed, size - hits)
  }

  sets
}

// The ways to choose some of `n` rooms. Nobody has more than three numbers.
fn combinations(n: Int, chosen: Int) -> Int {
  require 0 <= chosen <= 3

  match chosen {
    0 => 1
    1 => n
    2 => n * (n - 1) / 2
    else => n * (n - 1) * (n - 2) / 6
  }
}

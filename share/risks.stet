// The chance that a card helps a rival, going only by the notebooks. The page shows it on each
// card, and the robots choose by it.
import ./cards { Card }
import ./guests { Guest, move_all }
import ./house_rules { checkouts_to_win, numbers_dealt, Seat }
import ./notebook { Notebook }

// `out_of` counts the ways in which the rivals' unused numbers could have been dealt, so it's the
// same for every card in a hand. Five rivals make it 4,060 to the fifth at most, which fits an Int.
pub data Chance { ways: Int, out_of: Int } where 0 <= ways <= out_of and out_of > 0

pub fn Chance.percent(self) -> Int {
  claim (result == 100) == (@ways == @out_of)

  // It's the nearest, with halves up, unless that would be 100 for less than a certainty.
  claim (2 * result - 1) * @out_of <= 200 * @ways
  claim 200 * @ways < (2 * result + 1) * @out_of or result == 99

  nearest = Int((200 * i128(@ways) + @out_of) / (2 * i128(@out_of)))
  if @ways < @out_of { min(nearest, 99) } else { 100 }
}

// Each is the chance that at least one rival does.
pub data Risk { checks_out: Chance, wins: Chance }

pub fn Risk.is_safe(self) -> Bool { @checks_out.ways == 0 and @wins.ways == 0 }

// The notebooks of the other players who haven't resigned.
pub fn rivals_of(seat: Seat, notebooks: [Notebook], resigned: [Seat]) -> List<Notebook> {
  notebooks.filter(notebook => notebook.seat != seat and not resigned.has(notebook.seat))
}

// Whether this is a rival's guest, in a room that's possible for that rival.
pub fn may_check_out(guest: Guest, rivals: [Notebook]) -> Bool {
  claim result == any rival in rivals {
    rival.seat == guest.seat and any room in rival.possible { room == guest.room.value() }
  }

  rivals.any(rival => rival.seat == guest.seat and guest.is_in_any(rival.possible))
}

pub fn of_card(card: Card, guests: [Guest], rivals: [Notebook]) -> Risk {
  require rivals.all(rival => rival.used.size < checkouts_to_win)

  // It's safe just when no rival's guest would land on a room that's possible for that rival.
  claim result.is_safe() == every rival in rivals { not is_exposed(rival, card, guests) }

  moved = move_all(guests, card)
  var deals = Deals { all: 1, with_no_win: 1, with_no_checkout: 1 }
  for done, rival in rivals {
    invariant deals.are_harmless() == every i in 0..done { not is_exposed(rivals[i], card, guests) }

    reached = rival.possible.count(room => {
      moved.any(guest => guest.seat == rival.seat and guest.is_in(room))
    })

    prove (reached > 0) == is_exposed(rival, card, guests)
    deals = deals.times(deals_for(rival.possible.size, reached, rival.used.size))
  }

  Risk {
    checks_out: Chance { ways: deals.all - deals.with_no_checkout, out_of: deals.all },
    wins: Chance { ways: deals.all - deals.with_no_win, out_of: deals.all },
  }
}

pub spec fn is_exposed(rival: Notebook, card: Card, guests: [Guest]) -> Bool {
  any guest in guests {
    guest.seat == rival.seat
      and any room in rival.possible { room == cards.destination(card, guest.room.value()) }
  }
}

// Counts of the ways in which some rivals' unused numbers could have been dealt.
type Deals { all: Int, with_no_win: Int, with_no_checkout: Int }
  claim 0 <= @with_no_checkout <= @with_no_win <= @all and @all > 0

spec fn Deals.are_harmless(self) -> Bool { @with_no_checkout == @all }

// Each rival's numbers are independent of the others'.
fn Deals.times(self, other: Deals) -> Deals {
  claim result.are_harmless() == (@are_harmless() and other.are_harmless())

  Deals {
    all: @all * other.all,
    with_no_win: @with_no_win * other.with_no_win,
    with_no_checkout: @with_no_checkout * other.with_no_checkout,
  }
}

// For one rival, whose guests would reach that many of their possible rooms.
fn deals_for(possible: Int, reached: Int, used: Int) -> Deals {
  require 0 <= reached <= possible and 0 <= used < checkouts_to_win
  require possible + used >= numbers_dealt
  claim result.are_harmless() == (reached == 0)

  (missed, unused) = (possible - reached, numbers_dealt - used)
  with_none = combinations(missed, unused)
  with_one = reached * combinations(missed, unused - 1)
  Deals {
    all: combinations(possible, unused),
    with_no_win: if used + 1 < checkouts_to_win { with_none + with_one } else { with_none },
    with_no_checkout: with_none,
  }
}

// The ways to choose some of `n` rooms. Nobody has more than three numbers.
fn combinations(n: Int, chosen: Int) -> Int {
  require n >= 0 and 1 <= chosen <= 3
  claim result >= 0 and (result > 0) == (n >= chosen)

  match chosen {
    1 => n
    2 => n * (n - 1) / 2
    else => n * (n - 1) * (n - 2) / 6
  }
}

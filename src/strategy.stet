// How a robot chooses its move. It's given only what a person in its seat would see.
import ../share/cards { Card }
import ../share/guests { Guest, move_all, unused, vacancies }
import ../share/house_rules { LuckyNumber }
import ../share/notebook { Notebook }
import ../share/risks
import ../share/rooms
import ./game { Game, Move }

// Returns none if there's no card to play.
pub fn choose(game: Game, held: [Card], own_lucky: [LuckyNumber], notebooks: [Notebook]) -> Move? {
  claim match result {
    some(move) => held.has(move.card) and game.has_room_for(move)
    none => held.is_empty()
  }

  lucky = unused(own_lucky, game.current, game.checked_out)
  own_guests = game.guests.filter(guest => guest.seat == game.current)
  rivals = risks.rivals_of(game.current, notebooks, game.resigned)
  card = try held.max_by(it => {
    (moved, risk) = (move_all(own_guests, it), risks.of_card(it, game.guests, rivals))
    checkouts = moved.count(guest => guest.is_in_any(lucky))
    (checkouts, -risk.wins.ways, -risk.checks_out.ways, worth(moved, lucky))
  })

  room = vacancies(move_all(game.guests, card)).max_by(number => {
    worth([Guest { arrived: game.turn, seat: game.current, room: rooms.numbered(number) }], lucky)
  })

  Move { card, room }
}

// A checkout now counts for most, then the ways to one with one more card, and then with two.
fn worth(guests: [Guest], lucky: [LuckyNumber]) -> List<Int> {
  after_one = after_any_card(guests)
  stages = [guests.list(), after_one, after_any_card(after_one)]
  stages.map(stage => stage.count(guest => guest.is_in_any(lucky)))
}

fn after_any_card(guests: [Guest]) -> List<Guest> {
  Card.all.flat_map(card => move_all(guests, card))
}

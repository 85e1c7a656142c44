// A game and its logbook without a server, for the code that works things out from those.
import ../../share/cards { Card }
import ../../share/guests { move_all, vacancies }
import ../../share/house_rules { LuckyNumber, Seat }
import ../../share/notebook { Notebook }
import ../game { Game, Move }
import ../hand { Hand }
import ../logbook { Entry, Event }
import ../notebooks
import ./party { Turns }

// `lucky` has each seat's numbers.
pub data Recorded { game: Game, lucky: List<List<LuckyNumber>>, entries: List<Entry> = [] }

// Seat 0 goes first.
pub fn Recorded.new(lucky: [List<LuckyNumber>], turns: Turns = []) -> Recorded {
  var recorded = Recorded { game: Game(lucky.size, first: 0), lucky }
  for (card, room) in turns { recorded.play(Move { card, room }) }
  recorded
}

pub fn numbers_in(hands: [Hand]) -> List<List<LuckyNumber>> { hands.map(hand => hand.lucky.list()) }

pub fn Recorded.play(edit self, move: Move) {
  seat = @game.current
  leavers = @game.play(move, @lucky)
  @record(seat, :played(move.card, move.room, leavers))
}

pub fn Recorded.skip(edit self) {
  @record(@game.current, :skipped)
  @game.end_turn()
}

pub fn Recorded.resign(edit self, seat: Seat) {
  @game.resign(seat)
  @record(seat, :resigned)
}

fn Recorded.record(edit self, seat: Seat, event: Event) {
  @entries.push(Entry { number: @entries.size + 1, seat, event })
}

pub fn Recorded.notebooks(self) -> List<Notebook> { notebooks.of_game(@game, @entries) }

// ## Games that a test's parameters choose

// `choice` picks an empty room, or for a few values, a skip or a player who resigns first.
pub data Step { card: Card, choice: u8 }

// Gives each seat the next three of these numbers, with a spare in place of any that repeats.
pub fn drawn_numbers(drawn: [LuckyNumber], spares: [LuckyNumber; 3]) -> List<List<LuckyNumber>> {
  drawn.chunks(3).map(own => Set.of(own + spares).keys()[..3].list())
}

// Takes these steps until the game is over, and calls `after_card` each time that one is played.
pub fn Recorded.take_steps(edit self, steps: [Step], resigns_one_in: u8, after_card: fn(Recorded)) {
  for Step { card, choice } in steps {
    playing = @game.still_playing()
    if choice % resigns_one_in == 7 { @resign(playing[Int(choice) % playing.size]) }
    if @game.is_over() { return }
    if choice % 11 == 3 {
      @skip()
      continue
    }

    empty = vacancies(move_all(@game.guests, card))
    @play(Move { card, room: empty.get(Int(choice) % max(empty.size, 1)) })
    after_card(self)
    if @game.is_over() { return }
  }
}

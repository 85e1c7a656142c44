// What it means for a notebook to be true, for claims to use, and what follows from that.
import ../share/cards
import ../share/house_rules { LuckyNumber, Seat }
import ../share/notebook { Notebook }
import ../share/risks
import ./game { Game, Move }
import ./history { is_unused_number }

// Each seat has its notebook, in which every unused lucky number of that seat's is possible.
pub spec fn never_mislead(notebooks: [Notebook], game: Game, lucky: [List<LuckyNumber>]) -> Bool {
  notebooks.size == game.player_count and every seat in 0..notebooks.size {
    notebooks[seat].seat == seat and every room: LuckyNumber {
      if is_unused_number(game, lucky, seat, room) { notebooks[seat].possible.has(room) }
    }
  }
}

// With notebooks that never mislead, a card that's safe for a player checks out only their guests.
pub proof fn safe_card_spares_rivals(
  game: Game,
  notebooks: [Notebook],
  lucky: [List<LuckyNumber>],
  seat: Seat,
  move: Move,
) {
  spec rivals = risks.rivals_of(seat, notebooks, game.resigned)

  require never_mislead(notebooks, game, lucky) and lucky.size == game.player_count
  require every rival in rivals { rival.used.size < 2 }
  require risks.of_card(move.card, game.guests, rivals).is_safe()

  claim if game.after_playing(move, lucky) is some(after) {
    every i in game.checked_out.size..after.checked_out.size { after.checked_out[i].seat == seat }
  }

  prove every other in 0..notebooks.size {
    other == seat or game.resigned.has(other) or rivals.has(notebooks[other])
  }

  prove every guest in game.guests {
    room = cards.destination(move.card, guest.room.value())
    guest.seat == seat
      or game.resigned.has(guest.seat)
      or not is_unused_number(game, lucky, guest.seat, room)
  }
}

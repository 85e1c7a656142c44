// Works out the notebooks by following the guests through a hotel's logbook. Nothing more is saved
// for them, so they cover any game, and no hand is read.
import ../share/guests { Guest, unused }
import ../share/house_rules { LuckyNumber, Seat }
import ../share/notebook { all_lucky_numbers, Notebook }
import ./game { Game, Move }
import ./history { History, is_step, is_unused_number }
import ./logbook { Entry }
import ./notebook_spec { never_mislead }
import ./stays { Stay }

// Returns one for each seat, in order. `entries` is the game's whole logbook, oldest first.
pub fn of_game(game: Game, entries: [Entry]) -> List<Notebook> {
  claim every history: History {
    if history.is_told_by(entries) and history.games[entries.size] == game {
      never_mislead(result, game, history.lucky)
    }
  }

  var watch = Watch {}
  for done, entry in entries {
    invariant every history: History {
      if history.is_told_by(entries) { watch.is_sound(history.games[done], history.lucky) }
    }

    spec earlier = watch
    watch.follow(entry)
    prove every history: History {
      if history.is_told_by(entries) { watch.is_sound(history.games[done + 1], history.lucky) }
    } by {
      if history.is_told_by(entries) {
        watch.stays_sound(
          earlier,
          entry,
          history.games[done],
          history.games[done + 1],
          history.lucky,
        )
      }
    }
  }

  List.filled_by(game.player_count, seat => watch.notebook(Seat(seat), game.checked_out))
}

type Watch {
  followed: List<Stay> = [],   // The guests who could still check out.
  unlucky: Set<Stay> = Set(),  // Everywhere that a card has left one of them.
}

fn Watch.follow(edit self, entry: Entry) {
  claim @comes_after(old self, entry)

  match entry.event {
    :skipped => {}
    :resigned => @followed.retain(stay => stay.seat != entry.seat)
    :played(card, room, leavers) => {
      @followed = @followed.filter_map(stay => stay.after(card, leavers))
      for stay in @followed { @unlucky.add(stay) }
      if room is some(number) { @followed.push(Stay { seat: entry.seat, room: number }) }
    }
  }
}

fn Watch.notebook(self, seat: Seat, checked_out: [Guest]) -> Notebook {
  claim result.seat == seat
  claim every room: LuckyNumber {
    was_used = any guest in checked_out { guest.seat == seat and guest.room.value() == room }
    result.used.has(room) == was_used
      and result.possible.has(room) == (not was_used and not @unlucky.has(Stay { seat, room }))
  }

  numbers = all_lucky_numbers()
  left = unused(numbers, seat, checked_out)
  Notebook {
    seat,
    used: numbers.filter(number => not left.has(number)),
    possible: left.filter(room => not @unlucky.has(Stay { seat, room })),
  }
}

// ## Why a notebook never misleads

spec fn Watch.is_sound(self, game: Game, lucky: [List<LuckyNumber>]) -> Bool {
  (every stay in @followed { stay.is_real(game) })
    and every stay in @unlucky { not is_unused_number(game, lucky, stay.seat, stay.room) }
}

spec fn Watch.comes_after(self, earlier: Watch, entry: Entry) -> Bool {
  match entry.event {
    :skipped => self == earlier
    :resigned => @unlucky == earlier.unlucky
      and every stay in @followed { earlier.followed.has(stay) and stay.seat != entry.seat }
    :played(card, room, leavers) => (every stay in @unlucky {
      earlier.unlucky.has(stay)
        or any was in earlier.followed { stay.has_come_from(was, card, leavers) }
    })
      and every stay in @followed {
        (stay.seat == entry.seat and room is some(number) and stay.room == number)
          or any was in earlier.followed { stay.has_come_from(was, card, leavers) }
      }
  }
}

proof fn Watch.stays_sound(
  self,
  earlier: Watch,
  entry: Entry,
  before: Game,
  after: Game,
  lucky: [List<LuckyNumber>],
) {
  require @comes_after(earlier, entry) and is_step(before, entry, after, lucky)
  require earlier.is_sound(before, lucky)
  claim @is_sound(after, lucky)

  if entry.event is :played(card, room, leavers) {
    prove every was in earlier.followed {
      every stay: Stay {
        if stay.has_come_from(was, card, leavers) {
          stay.is_real(after) and not is_unused_number(after, lucky, stay.seat, stay.room)
        }
      }
    } by {
      if stay.has_come_from(was, card, leavers) {
        stay.stays_on(was, before, Move { card, room }, leavers, after, lucky)
      }
    }
  }
}

// A hotel's record of what has happened, which all of its players may read.
import json { Json }
import ../share/cards { Card }
import ../share/guests { Guest }
import ../share/house_rules { CheckInRoom, Seat }
import ./state { State }

pub type Event =
  | played(card: Card, room: CheckInRoom?, checked_out: List<Guest>)
  | skipped
  | resigned

// `seat` is that of the player whom it's about.
pub data Entry { key number: Int, seat: Seat, event: Event }

// The page is sent the whole of an entry.
pub Entry is Json

const entries_shown = 40

pub fn add(edit db: State, code: Str, seat: Seat, event: Event) {
  number = db.logbook.count_under(code) + 1
  db.logbook.insert((code, number), Entry { number, seat, event })
}

pub fn newest(db: State, code: Str) -> List<Entry> {
  db.logbook.all().under(code).reversed().limit(entries_shown).values()
}

pub fn whole(db: State, code: Str) -> List<Entry> { db.logbook.all().under(code).values() }

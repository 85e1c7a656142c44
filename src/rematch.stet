// Playing again with the same friends, without sending round a new code.
import calls
import server/backend { After, Tx, User }
import ../share/names { Name }
import ./access
import ./hotel { Hotel }
import ./hotels
import ./lobby
import ./state { State }

// The first player to ask opens the next hotel, and the rest join it. Returns its code.
export mutation play_again(_user: User, code: Text) -> After<Rematch, Text> {
  After(Rematch { code, new_code: hotels.random_code() })
}

data Rematch { code: Text, new_code: Text }

Rematch is backend.Change {
  fn save(self, _user: User, edit db: State, edit tx: Tx) -> Text {
    last = access.as_player(db, tx.user_id, @code).hotel
    if last.game?.is_over() != true { fail calls.invalid("This game isn't over yet.") }

    if last.rematch is some(next_code) and waiting_host(db, last) is not none {
      lobby.take_seat(edit db, tx, next_code)
      return next_code
    }

    robots = last.players.filter(player => player.is_robot)
    hotels.add(edit db, tx, @new_code, last.name, last.pace, robots)
    db.hotels.put(@code, Hotel { ..last, rematch: @new_code })
    @new_code
  }
}

// The name of whoever has opened a rematch, for as long as it's waiting for players.
pub fn waiting_host(db: State, last: Hotel) -> Name? {
  next = try db.hotels.get(try last.rematch)
  if next.game is not none { return none }
  Name(try next.players.first_where(player => player.id == next.host_id)?.name)
}

// These tests break each rule in `State.rules` on purpose. The mutations never do, so nothing else
// would notice if a rule were weakened or removed.
import ./game { Game, game_with, Move }
import ./hotel { Player }

fn anns_hotel() -> Hotel {
  players = ["ann", "bo"].map(id => Player { id, name: id })
  Hotel { name: "The Ritz", host_id: "ann", pace: :brisk, changed: Moment.epoch(), players }
}

fn dealt_hotel() -> Hotel { Hotel { ..anns_hotel(), game: Game(2, first: 0) } }

fn after_doubling(take game: Game) -> Hotel {
  _ = game.play(Move { card: :double, room: 1 }, [[22, 24]]) catch _ { panic("room 1 is empty") }
  Hotel { ..anns_hotel(), game }
}

fn won_hotel() -> Hotel { after_doubling(game_with([(0, 11), (0, 12)])) }

fn anns_hand(highest: Int) -> Private<Hand> {
  Private("ann", Hand { lucky: [21, 22, highest], deck: [] })
}

fn entry(number: Int) -> Entry { Entry { number, seat: 0, event: :played(:double, 1, []) } }

// Returns whether the rules let `user_id` make this edit. Ann and Bo are waiting in her hotel
// "ritz", it's her turn in "plaza", and she has won in "astor".
fn is_allowed(user_id: Str, role: Int = 0, make_edit: fn(edit State)) -> Bool {
  var before = State {}
  before.hotels.insert("ritz", anns_hotel())
  before.hotels.insert("plaza", dealt_hotel())
  before.hotels.insert("astor", won_hotel())
  before.hands.insert(("plaza", "ann"), anns_hand(23))
  before.logbook.insert(("astor", 1), entry(1))
  var after = copy before, tx = saved_state.fake_tx(user_id, Moment.epoch(), role)
  make_edit(edit after)
  saved_state.run_rules(before, after, edit tx)
  tx.broken_rule is none  // It's an Error, whose text() is the rule's message, or else its name.
}

test "only staff can set someone else's name" {
  expect is_allowed("ann", current => current.names.put("ann", "Ann"))
  expect not is_allowed("bo", current => current.names.put("ann", "Ann"))
  expect is_allowed("bo", Role.staff.rank(), current => current.names.put("ann", "Ann"))
}

test "only its one host opens or closes a hotel" {
  user = each("ann", "bo")
  expect is_allowed(user, db => db.hotels.put("savoy", anns_hotel())) == (user == "ann")
  expect is_allowed(user, db => db.hotels.remove("ritz")) == (user == "ann")
  expect not is_allowed(user, db => db.hotels.put("ritz", Hotel { ..anns_hotel(), host_id: "bo" }))
}

test "only the host deals, and that fixes the seats" {
  expect is_allowed("ann", db => db.hotels.put("ritz", dealt_hotel()))
  expect not is_allowed("bo", db => db.hotels.put("ritz", dealt_hotel()))
  expect not is_allowed("ann", db => db.hotels.remove("plaza"))
  expect not is_allowed("ann", db => db.hotels.put("plaza", anns_hotel()))
  reseated = Hotel { ..dealt_hotel(), players: anns_hotel().players.reversed() }
  expect not is_allowed("ann", db => db.hotels.put("plaza", reseated))
}

test "only the player whose turn it is moves the guests" {
  (user, played) = (each("ann", "bo", ""), after_doubling(Game(2, first: 0)))
  expect is_allowed(user, db => db.hotels.put("plaza", played)) == (user == "ann")
}

test "a game that's over never changes" {
  expect not is_allowed(each("ann", "bo"), db => db.hotels.put("astor", dealt_hotel()))
}

test "the record of a turn is never changed" {
  expect is_allowed("ann", db => db.logbook.put(("astor", 2), entry(2)))
  expect not is_allowed("ann", db => db.logbook.put(("astor", 1), entry(2)))
  expect not is_allowed("ann", db => db.logbook.remove(("astor", 1)))
}

test "nobody's lucky numbers ever change" {
  expect is_allowed("ann", db => db.hands.put(("plaza", "ann"), anns_hand(23)))
  expect not is_allowed("ann", db => db.hands.put(("plaza", "ann"), anns_hand(24)))
  expect not is_allowed("ann", db => db.hands.remove(("plaza", "ann")))
}

// These tests break each rule in `State.rules` on purpose. The mutations never do, so nothing else
// would notice if a rule were weakened or removed.
import ./game { Game }
import ./hotel { Player }

fn anns_hotel() -> Hotel {
  players = ["ann", "bo"].map(id => Player { id, name: id })
  Hotel { name: "The Ritz", host_id: "ann", pace: :brisk, changed: Moment.epoch(), players }
}

fn dealt_hotel() -> Hotel { Hotel { ..anns_hotel(), game: Game(2, first: 0) } }

// Returns whether the rules let `user_id` make this edit. Ann and Bo are waiting in her hotel
// "ritz", and it's her turn in "plaza".
fn is_allowed(user_id: Str, role: Int = 0, make_edit: fn(edit State)) -> Bool {
  var before = State {}
  before.hotels.insert("ritz", anns_hotel())
  before.hotels.insert("plaza", dealt_hotel())
  var after = copy before, tx = saved_state.fake_tx(user_id, Moment.epoch(), role)
  make_edit(edit after)
  saved_state.run_rules(before, after, edit tx)
  tx.broken_rule is none  // It's an Error, whose text() is the rule's message, or else its name.
}

test "only staff can set someone else's name" {
  expect is_allowed("ann", current => current.names.put("ann", "Ann"))
  expect not is_allowed("bo", current => current.names.put("ann", "Ann"))
  expect is_allowed("bo", Role.staff.rank(), current => current.names.put("ann", "Ann"))
}

test "only its one host opens or closes a hotel" {
  user = each("ann", "bo")
  expect is_allowed(user, db => db.hotels.put("savoy", anns_hotel())) == (user == "ann")
  expect is_allowed(user, db => db.hotels.remove("ritz")) == (user == "ann")
  expect not is_allowed(user, db => db.hotels.put("ritz", Hotel { ..anns_hotel(), host_id: "bo" }))
}

test "only the host deals, and that fixes the seats" {
  expect is_allowed("ann", db => db.hotels.put("ritz", dealt_hotel()))
  expect not is_allowed("bo", db => db.hotels.put("ritz", dealt_hotel()))
  expect not is_allowed("ann", db => db.hotels.remove("plaza"))
  expect not is_allowed("ann", db => db.hotels.put("plaza", anns_hotel()))
  reseated = Hotel { ..dealt_hotel(), players: anns_hotel().players.reversed() }
  expect not is_allowed("ann", db => db.hotels.put("plaza", reseated))
}

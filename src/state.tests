// These tests break each rule in `State.rules` on purpose. The mutations never do, so nothing else
// would notice if a rule were weakened or removed.
import ../share/house_rules { Seat }
import ./game { Game, game_with, Move }
import ./hotel { Player }

fn anns_hotel() -> Hotel {
  players = ["ann", "bo"].map(id => Player { id, name: id })
  Hotel { name: "The Ritz", host_id: "ann", pace: :brisk, changed: Moment.epoch(), players }
}

fn dealt_hotel() -> Hotel { Hotel { ..anns_hotel(), game: Game(2, first: 0) } }

fn after_doubling(take game: Game) -> Hotel {
  _ = game.play(Move { card: :double, room: 1 }, [[22, 24]]) catch _ { panic("room 1 is empty") }
  Hotel { ..anns_hotel(), game }
}

fn won_hotel() -> Hotel { after_doubling(game_with([(0, 11), (0, 12)])) }

fn anns_hand(highest: Int) -> Private<Hand> {
  Private("ann", Hand { lucky: [21, 22, highest], deck: [] })
}

fn entry(number: Int) -> Entry { Entry { number, seat: 0, event: :played(:double, 1, []) } }

// It's the robot's turn, and Cy has resigned.
fn robots_hotel() -> Hotel {
  players = ["zeno", "ann", "bo", "cy"].map(id => Player { id, name: id, is_robot: id == "zeno" })
  var game = Game(4, first: 0)
  game.resign(3)
  Hotel { ..anns_hotel(), players, game }
}

// Returns the name of the first rule that `user_id` breaks by making this edit. Ann and Bo are
// waiting in her hotel "ritz", it's her turn in "plaza" and a robot's in "tesla", and she has won
// in "astor". Each turn began `elapsed` ago.
fn rule_broken_by(
  user_id: Str,
  role: Int = 0,
  elapsed: Duration = 0s,
  make_edit: fn(edit State),
) -> Text? {
  var before = State {}
  before.hotels.insert("ritz", anns_hotel())
  before.hotels.insert("plaza", dealt_hotel())
  before.hotels.insert("astor", won_hotel())
  before.hotels.insert("tesla", robots_hotel())
  before.hands.insert(("plaza", "ann"), anns_hand(23))
  before.logbook.insert(("astor", 1), entry(1))
  var after = copy before, tx = saved_state.fake_tx(user_id, Moment.epoch() + elapsed, role)
  make_edit(edit after)
  saved_state.run_rules(before, after, edit tx)
  tx.broken_rule.map(rule => "{rule}")
}

fn is_allowed(user_id: Str, role: Int = 0, make_edit: fn(edit State)) -> Bool {
  rule_broken_by(user_id, role, make_edit) is none
}

// Edits a game as a mutation would at that time, and restarts the clock if its turn ends.
fn edit_game(edit db: State, code: Str, elapsed: Duration = 0s, make_edit: fn(edit Game)) {
  hotel = db.hotels.get(code) else panic("there's such a hotel")
  var game = copy hotel.game else panic("it has been dealt")
  make_edit(edit game)
  changed = if game.turn == hotel.game?.turn { hotel.changed } else { hotel.changed + elapsed }
  db.hotels.put(code, Hotel { ..hotel, game, changed })
}

// Seat 0 plays Double, and takes room 1.
fn play_first(edit db: State, code: Str) {
  edit_game(edit db, code, (edit game) => {
    game = game.after_playing(Move { card: :double, room: 1 }, []) else panic("room 1 is empty")
  })

  logbook.add(edit db, code, 0, :played(:double, 1, []))
}

fn skip_first(edit db: State, code: Str, elapsed: Duration) {
  edit_game(edit db, code, elapsed, (edit game) => game.end_turn())
  logbook.add(edit db, code, 0, :skipped)
}

fn resign(edit db: State, code: Str, seat: Seat) {
  edit_game(edit db, code, (edit game) => game.resign(seat))
  logbook.add(edit db, code, seat, :resigned)
}

test "only staff can set someone else's name" {
  expect is_allowed("ann", current => current.names.put("ann", "Ann"))
  expect not is_allowed("bo", current => current.names.put("ann", "Ann"))
  expect is_allowed("bo", Role.staff.rank(), current => current.names.put("ann", "Ann"))
}

test "only its one host opens or closes a hotel" {
  user = each("ann", "bo")
  expect is_allowed(user, db => db.hotels.put("savoy", anns_hotel())) == (user == "ann")
  expect is_allowed(user, db => db.hotels.remove("ritz")) == (user == "ann")
  expect not is_allowed(user, db => db.hotels.put("ritz", Hotel { ..anns_hotel(), host_id: "bo" }))
}

test "only the host deals, and that fixes the seats" {
  expect is_allowed("ann", db => db.hotels.put("ritz", dealt_hotel()))
  expect not is_allowed("bo", db => db.hotels.put("ritz", dealt_hotel()))
  expect not is_allowed("ann", db => db.hotels.remove("plaza"))
  expect not is_allowed("ann", db => db.hotels.put("plaza", anns_hotel()))
  reseated = Hotel { ..dealt_hotel(), players: anns_hotel().players.reversed() }
  expect not is_allowed("ann", db => db.hotels.put("plaza", reseated))
}

test "only the player whose turn it is moves the guests" {
  (user, played) = (each("ann", "bo", ""), after_doubling(Game(2, first: 0)))
  expect is_allowed(user, db => db.hotels.put("plaza", played)) == (user == "ann")
}

test "only the server moves the guests on a robot's turn" {
  expect is_allowed("", db => play_first(edit db, "tesla"))
  expect rule_broken_by(each("ann", "mal"), db => play_first(edit db, "tesla"))
    == "only the player whose turn it is moves the guests"
}

test "a turn is only skipped once it's late, and by someone who is still playing" {
  (user, elapsed) = (each("bo", "cy", "mal"), each(119s, 120s))
  broken = rule_broken_by(user, elapsed: elapsed, db => skip_first(edit db, "tesla", elapsed))
  if user == "bo" and elapsed == 120s {
    expect broken is none
  } else {
    expect broken == "only its player ends a turn, or a rival once it's late"
  }
}

test "a turn's clock starts with it, and is left alone" {
  rule = "a turn's clock starts with it, and is left alone"
  expect rule_broken_by("bo", elapsed: 3m, db => skip_first(edit db, "plaza", 1m)) == rule
  for hotel in [
    Hotel { ..dealt_hotel(), changed: Moment.epoch() + 1m },
    Hotel { ..dealt_hotel(), pace: :leisurely },
  ] {
    expect rule_broken_by("ann", elapsed: 1m, db => db.hotels.put("plaza", hotel)) == rule
  }
}

test "players resign only for themselves, and for good" {
  rule = "players resign only for themselves, and for good"
  expect is_allowed("bo", db => resign(edit db, "tesla", 2))
  expect rule_broken_by(each("ann", ""), db => resign(edit db, "tesla", 2)) == rule
  come_back = Hotel { ..robots_hotel(), game: Game(4, first: 0) }
  expect rule_broken_by("cy", db => db.hotels.put("tesla", come_back)) == rule
}

test "a game that's over never changes" {
  expect not is_allowed(each("ann", "bo"), db => db.hotels.put("astor", dealt_hotel()))
}

test "the record of a turn is never changed" {
  expect is_allowed("ann", db => db.logbook.put(("astor", 2), entry(2)))
  expect not is_allowed("ann", db => db.logbook.put(("astor", 1), entry(2)))
  expect not is_allowed("ann", db => db.logbook.remove(("astor", 1)))
}

test "nobody's lucky numbers ever change" {
  expect is_allowed("ann", db => db.hands.put(("plaza", "ann"), anns_hand(23)))
  expect not is_allowed("ann", db => db.hands.put(("plaza", "ann"), anns_hand(24)))
  expect not is_allowed("ann", db => db.hands.remove(("plaza", "ann")))
}

// These tests break each rule in `State.rules` on purpose. The mutations never do, so nothing else
// would notice if a rule were weakened or removed.
import ../share/cards { Card }
import ../share/guests { Guest }
import ../share/house_rules { LuckyNumber, Seat }
import ./game { Game, game_with, Move, with_guests }
import ./hotel { Player }
import ./helpers/rows { lobby_with }

fn anns_hotel() -> Hotel { lobby_with(["ann", "bo"]) }

fn dealt_hotel() -> Hotel { Hotel { ..anns_hotel(), game: Game(2, first: 0) } }

fn after_doubling(take game: Game) -> Hotel {
  _ = game.play(Move { card: :double, room: 1 }, [[22, 24]]) catch _ { panic("room 1 is empty") }
  Hotel { ..anns_hotel(), game }
}

fn won_hotel() -> Hotel { after_doubling(game_with([(0, 11), (0, 12)])) }

// Everyone starts with this deck, so they hold Double, and don't hold Carousel.
const full_deck: List<Card> = [:double, :mirror, :elevator, :carousel]

fn hand_for(owner: Str, highest: Int = 23, deck: [Card] = full_deck) -> Private<Hand> {
  Private(owner, Hand { lucky: [21, 22, highest], deck })
}

// Double would check Ann's guest out of 22, and leave Bo's in 24.
fn busy_hotel() -> Hotel {
  Hotel { ..anns_hotel(), game: game_with([(0, 11), (1, 12)]) }
}

fn entry(number: Int) -> Entry { Entry { number, seat: 0, event: :played(:double, 1, []) } }

// It's the robot's turn, and Cy has resigned.
fn robots_hotel() -> Hotel {
  var game = Game(4, first: 0)
  game.resign(3)
  Hotel {
    ..lobby_with(["zeno", "ann", "bo", "cy"]),
    game,
    resigned_at: Map.of([Seat(3)], it => (it, Moment.epoch())),
  }
}

// Returns the name of the first rule that `user_id` breaks by making this edit. Ann and Bo are
// waiting in her hotel "ritz", and in "carlton", from which she has removed Cy. It's her turn in
// "plaza" and "grand" and a robot's in "tesla", and she has won in "astor". Each turn began
// `elapsed` ago.
fn rule_broken_by(
  user_id: Str,
  role: Int = 0,
  elapsed: Duration = 0s,
  make_edit: fn(edit State),
) -> Text? {
  var before = State {}
  before.hotels.insert("ritz", anns_hotel())
  before.hotels.insert("carlton", lobby_with(["ann", "bo"], removed: ["cy"]))
  before.hotels.insert("plaza", dealt_hotel())
  before.hotels.insert("astor", won_hotel())
  before.hotels.insert("tesla", robots_hotel())
  before.hotels.insert("grand", busy_hotel())
  for (code, hotel) in before.hotels.all().to_list() {
    if hotel.game is none { continue }
    for player in hotel.players { before.hands.insert((code, player.id), hand_for(player.id)) }
  }

  before.logbook.insert(("astor", 1), entry(1))
  var after = copy before, tx = saved_state.fake_tx(user_id, Moment.epoch() + elapsed, role)
  make_edit(edit after)
  saved_state.run_rules(before, after, edit tx)
  tx.broken_rule.map(rule => "{rule}")
}

fn is_allowed(user_id: Str, role: Int = 0, make_edit: fn(edit State)) -> Bool {
  rule_broken_by(user_id, role, make_edit) is none
}

// Edits a game as a mutation would at that time, and restarts the clock if its turn ends.
fn edit_game(edit db: State, code: Str, elapsed: Duration = 0s, make_edit: fn(edit Game)) {
  hotel = db.hotels.get(code) else panic("there's such a hotel")
  var game = copy hotel.game else panic("it has been dealt")
  make_edit(edit game)
  stage_began = if game.turn == hotel.game?.turn {
    hotel.stage_began
  } else {
    hotel.stage_began + elapsed
  }

  db.hotels.put(code, Hotel { ..hotel, game, stage_began })
}

// Saves a whole turn, in which seat 0 takes room 1.
fn play_first(
  edit db: State,
  code: Str,
  card: Card = :double,
  lucky: [List<LuckyNumber>] = [[22]],
) {
  var leavers = List<Guest>()
  edit_game(edit db, code, (edit game) => {
    leavers = game.play(Move { card, room: 1 }, lucky) catch _ { panic("room 1 is empty") }
  })

  id = db.hotels.get(code)?.players[0].id else panic("there's such a hotel")
  db.hands.put((code, id), hand_for(id, deck: full_deck.filter(other => other != card) + [card]))
  logbook.add(edit db, code, 0, :played(card, 1, leavers))
}

fn deal(edit db: State, hotel: Hotel, to: [Str] = ["ann", "bo"]) {
  db.hotels.put("ritz", hotel)
  for id in to { db.hands.put(("ritz", id), hand_for(id)) }
}

fn skip_first(edit db: State, code: Str, elapsed: Duration) {
  edit_game(edit db, code, elapsed, (edit game) => game.end_turn())
  logbook.add(edit db, code, 0, :skipped)
}

fn resign(edit db: State, code: Str, seat: Seat) {
  edit_game(edit db, code, (edit game) => game.resign(seat))
  _ = db.hotels.update(code, hotel => { hotel.resigned_at[seat] = hotel.stage_began })
  logbook.add(edit db, code, seat, :resigned)
}

// ## Names

test "only staff can set someone else's name" {
  expect is_allowed("ann", current => current.names.put("ann", "Ann"))
  expect not is_allowed("bo", current => current.names.put("ann", "Ann"))
  expect is_allowed("bo", Role.staff.rank(), current => current.names.put("ann", "Ann"))
}

test "nobody is newly named You, in any capitals and with any spaces around it" (
  capitals: [Bool; 3],
  padding: [List<u8>; 2],
) {
  spaces = [" ", "\t", "\n", "\u{A0}", "\u{2003}", "\u{3000}"]
  around = padding.map(picks => picks.map(pick => Text(spaces[Int(pick) % spaces.size])).join(""))
  word = List.filled_by(3, i => (if capitals[i] { "YOU" } else { "you" })[i]).utf8_lossy()
  name = around[0].first_chars(40) + word + around[1].first_chars(40)
  for user in ["ann", "admin"] {
    expect rule_broken_by(user, Role.admin.rank(), db => db.names.put("ann", name))
      == "nobody is newly named You"
  }

  expect is_allowed("ann", db => db.names.put("ann", "{name}Li"))
}

// ## The lobby

test "only its one host opens or closes a hotel" {
  user = each("ann", "bo")
  expect is_allowed(user, db => db.hotels.put("savoy", anns_hotel())) == (user == "ann")
  expect is_allowed(user, db => db.hotels.remove("ritz")) == (user == "ann")
  expect not is_allowed(user, db => db.hotels.put("ritz", Hotel { ..anns_hotel(), host_id: "bo" }))
}

test "only the host adds or removes someone else" {
  user = each("ann", "bo", "cy")
  without_bo = lobby_with(["ann"], removed: if user == "bo" { [] } else { ["bo"] })
  with_cy = Hotel {
    ..anns_hotel(),
    players: anns_hotel().players + [Player { id: "cy", name: "Cy" }],
  }

  expect is_allowed(user, db => db.hotels.put("ritz", without_bo)) == (user != "cy")
  expect is_allowed(user, db => db.hotels.put("ritz", with_cy)) == (user != "bo")
}

test "a friend can't change a hotel's name, pace or order, sit twice or pass for a robot" {
  [ann, bo] = anns_hotel().players else never
  (user, hotel) = each(
    ("bo", Hotel { ..anns_hotel(), name: "Bo's" }),
    ("bo", Hotel { ..anns_hotel(), pace: :leisurely }),
    ("bo", Hotel { ..anns_hotel(), players: [bo, ann] }),
    ("bo", Hotel { ..anns_hotel(), players: [ann, bo, bo] }),
    (
      "cy",
      Hotel { ..anns_hotel(), players: [ann, bo, Player { id: "cy", name: "Cy", is_robot: true }] },
    ),
  )
  expect rule_broken_by(user, db => db.hotels.put("ritz", hotel))
    == "only the host changes more than their own seat"
}

test "nobody is seated in more hotels than a day allows" {
  // Cy has finished this many games, which all ended `elapsed` ago.
  (finished, elapsed) = (each(299, 300), each(23h, 24h))
  players = anns_hotel().players + [Player { id: "cy", name: "Cy" }]
  var before = State {}
  before.hotels.insert("ritz", anns_hotel())
  for i in 0..finished {
    before.hotels.insert("{i}", Hotel { ..won_hotel(), players: players[1..] })
  }

  // Cy joins Ann's hotel, or opens another.
  (code, hotel) = each(
    ("ritz", Hotel { ..anns_hotel(), players }),
    ("savoy", Hotel { ..anns_hotel(), host_id: "cy", players: players[2..] }),
  )
  var after = copy before, tx = saved_state.fake_tx("cy", Moment.epoch() + elapsed, 0)
  after.hotels.put(code, hotel)
  saved_state.run_rules(before, after, edit tx)
  if finished == 300 and elapsed == 23h {
    expect tx.broken_rule.map(rule => "{rule}")
      == "nobody is seated in more hotels than a day allows"
  } else {
    expect tx.broken_rule is none
  }
}

// ## Removal

test "nobody who is kept out gets a seat, even from the host or as they're let back in" {
  hotel = lobby_with(["ann", "bo", "cy"], removed: each(["cy"], []))
  expect rule_broken_by(each("ann", "cy"), db => db.hotels.put("carlton", hotel))
    == "nobody who is kept out gets a seat"
}

test "only the host says who is kept out, before the deal" {
  rule = "only the host says who is kept out, before the deal"
  expect is_allowed("ann", db => db.hotels.put("carlton", anns_hotel()))
  expect rule_broken_by(each("bo", "cy", ""), db => db.hotels.put("carlton", anns_hotel())) == rule
  expect rule_broken_by("bo", db => db.hotels.put("ritz", lobby_with(["ann"], ["bo"]))) == rule
  expect rule_broken_by("ann", db => db.hotels.put("carlton", dealt_hotel())) == rule
  too_late = Hotel { ..dealt_hotel(), removed: ["cy"] }
  expect rule_broken_by("ann", db => db.hotels.put("plaza", too_late)) == rule
}

test "just the people who were removed are kept out" {
  expect is_allowed("ann", db => db.hotels.put("carlton", lobby_with(["ann"], ["cy", "bo"])))
  (code, hotel) = each(
    ("carlton", lobby_with(["ann"], removed: ["cy"])),
    ("carlton", lobby_with(["ann"], removed: ["bo"])),
    ("carlton", lobby_with(["ann"], removed: ["cy", "bo", "di"])),
    ("carlton", lobby_with(["ann", "bo"], removed: ["cy", "bo"])),
    ("savoy", lobby_with(["ann"], removed: ["cy"])),
  )
  expect rule_broken_by("ann", db => db.hotels.put(code, hotel))
    == "just the people who were removed are kept out"
}

// ## The deal

test "only the host deals, and that fixes the seats" {
  rule = "only the host deals, and that fixes the seats"
  expect is_allowed("ann", db => deal(edit db, dealt_hotel()))
  expect rule_broken_by("bo", db => deal(edit db, dealt_hotel())) == rule
  expect rule_broken_by("ann", db => db.hotels.remove("plaza")) == rule
  expect rule_broken_by("ann", db => db.hotels.put("plaza", anns_hotel())) == rule
  reseated = Hotel { ..dealt_hotel(), players: anns_hotel().players.reversed() }
  expect rule_broken_by("ann", db => db.hotels.put("plaza", reseated)) == rule
}

test "a game begins empty, with a hand for each player" {
  rule = "a game begins empty, with a hand for each player"
  expect rule_broken_by("ann", db => deal(edit db, dealt_hotel(), to: ["ann"])) == rule
  for game in [game_with([(0, 11)]), Game(3, first: 0), Game(2, first: 2)] {
    expect rule_broken_by("ann", db => deal(edit db, Hotel { ..anns_hotel(), game })) == rule
  }
}

// ## Who may play, skip or resign

test "only the player whose turn it is moves the guests" {
  expect is_allowed("ann", db => play_first(edit db, "plaza"))
  expect rule_broken_by(each("bo", ""), db => play_first(edit db, "plaza"))
    == "only the player whose turn it is moves the guests"
}

test "only the server moves the guests on a robot's turn" {
  expect is_allowed("", db => play_first(edit db, "tesla"))
  expect rule_broken_by(each("ann", "mal"), db => play_first(edit db, "tesla"))
    == "only the player whose turn it is moves the guests"
}

test "a turn is only skipped once it's late, and by a rival who is still playing" {
  (user, elapsed) = (each("bo", "cy", "mal", "zeno"), each(119s, 120s))
  broken = rule_broken_by(user, elapsed: elapsed, db => skip_first(edit db, "tesla", elapsed))
  if user == "bo" and elapsed == 120s {
    expect broken is none
  } else {
    expect broken == "only its player ends a turn, or a rival once it's late"
  }
}

test "players resign only for themselves, and for good" {
  rule = "players resign only for themselves, and for good"
  expect is_allowed("bo", db => resign(edit db, "tesla", 2))
  expect rule_broken_by(each("ann", ""), db => resign(edit db, "tesla", 2)) == rule
  come_back = Hotel { ..robots_hotel(), game: Game(4, first: 0) }
  expect rule_broken_by("cy", db => db.hotels.put("tesla", come_back)) == rule
}

test "a game that's over never changes" {
  expect not is_allowed(each("ann", "bo"), db => db.hotels.put("astor", dealt_hotel()))
  expect rule_broken_by("bo", db => resign(edit db, "astor", 1))
    == "a game that's over never changes"
}

// ## The logbook

test "the record of a turn is never changed" {
  rule = "the record of a turn is never changed"
  expect rule_broken_by("ann", db => db.logbook.put(("astor", 1), entry(2))) == rule
  expect rule_broken_by("ann", db => db.logbook.remove(("astor", 1))) == rule
}

const by_the_book = "a game changes only by the step that's recorded"

test "a turn takes a held card, and checks out just the guests who reach their own numbers" {
  expect is_allowed("ann", db => play_first(edit db, "grand"))
  expect rule_broken_by("ann", db => play_first(edit db, "grand", card: :carousel)) == by_the_book
  expect rule_broken_by("ann", db => play_first(edit db, "grand", lucky: [])) == by_the_book
  expect rule_broken_by("ann", db => play_first(edit db, "grand", lucky: [[22], [24]]))
    == by_the_book
}

type Cheat =
  | place_guests
  | keep_card
  | take_next_turn
  | end_game
  | leave_no_record
  | hide_checkout
  | blame_rival

test "a fair turn is refused if any part of what it saves is altered" {
  cheat = Cheat.all[each(0..Cheat.all.size)]
  broken = rule_broken_by("ann", (edit db) => {
    play_first(edit db, "grand")
    match cheat {
      :place_guests =>
        edit_game(edit db, "grand", (edit game) => { game = with_guests(game, [(0, 20), (0, 1)]) })
      :keep_card => db.hands.put(("grand", "ann"), hand_for("ann"))
      :take_next_turn => edit_game(edit db, "grand", (edit game) => game.end_turn())
      :end_game => edit_game(edit db, "grand", (edit game) => game.abandon())
      :leave_no_record => db.logbook.remove(("grand", 1))
      :hide_checkout => db.logbook.put(("grand", 1), entry(1))
      :blame_rival => _ = db.logbook.update(("grand", 1), record => { record.seat = 1 })
    }
  })

  expect broken == by_the_book
}

test "a skip or a resignation can't end a game that could go on" {
  is_skip = each(true, false)
  broken = rule_broken_by("bo", elapsed: 3m, (edit db) => {
    if is_skip { skip_first(edit db, "tesla", 3m) } else { resign(edit db, "tesla", 2) }
    edit_game(edit db, "tesla", (edit game) => game.abandon())
  })

  expect broken == by_the_book
}

test "only what happened is recorded" {
  rule = "only what happened is recorded"
  (code, number) = each(("astor", 2), ("plaza", 1), ("ritz", 1))
  expect rule_broken_by("ann", db => db.logbook.put((code, number), entry(number))) == rule

  broken = rule_broken_by("ann", (edit db) => {
    play_first(edit db, "plaza")
    logbook.add(edit db, "plaza", 1, :skipped)
  })

  expect broken == rule
}

// ## Times

test "a turn's clock starts with it, and is left alone" {
  rule = "a turn's clock starts with it, and is left alone"
  expect rule_broken_by("bo", elapsed: 3m, db => skip_first(edit db, "plaza", 1m)) == rule
  for hotel in [
    Hotel { ..dealt_hotel(), stage_began: Moment.epoch() + 1m },
    Hotel { ..dealt_hotel(), pace: :leisurely },
  ] {
    expect rule_broken_by("ann", elapsed: 1m, db => db.hotels.put("plaza", hotel)) == rule
  }
}

const dated = "a player's game is dated as it finishes, and for good"

test "a resignation is dated at its own time, and not at its turn's" {
  expect rule_broken_by("bo", elapsed: 1m, db => resign(edit db, "tesla", 2)) == dated
  broken = rule_broken_by("bo", (edit db) => {
    resign(edit db, "tesla", 2)
    _ = db.hotels.update("tesla", hotel => { _ = hotel.resigned_at.swap_remove(2) })
  })

  expect broken == dated
}

test "the date of a resignation, or of a game's end, never changes" {
  later = Moment.epoch() + 1m
  (code, hotel) = each(
    ("tesla", Hotel { ..robots_hotel(), resigned_at: Map.of([Seat(3)], it => (it, later)) }),
    ("tesla", Hotel { ..robots_hotel(), resigned_at: Map() }),
    ("astor", Hotel { ..won_hotel(), stage_began: later }),
  )
  expect rule_broken_by("ann", elapsed: 1m, db => db.hotels.put(code, hotel)) == dated
}

// ## Hands

test "nobody's lucky numbers ever change" {
  rule = "nobody's lucky numbers ever change"
  expect is_allowed("ann", db => db.hands.put(("plaza", "ann"), hand_for("ann")))
  expect rule_broken_by("ann", db => db.hands.put(("plaza", "ann"), hand_for("ann", 24))) == rule
  expect rule_broken_by("ann", db => db.hands.remove(("plaza", "ann"))) == rule
}

test "a hand changes only by the deal and its owner's turns" {
  rule = "a hand changes only by the deal and its owner's turns"
  stacked = hand_for("bo", deck: full_deck.reversed())
  expect rule_broken_by(each("ann", "bo"), db => db.hands.put(("plaza", "bo"), stacked)) == rule
  expect rule_broken_by("bo", db => db.hands.put(("ritz", "bo"), stacked)) == rule
  expect rule_broken_by("mal", db => db.hands.put(("plaza", "mal"), hand_for("mal"))) == rule

  broken = rule_broken_by("ann", (edit db) => {
    play_first(edit db, "plaza")
    db.hands.put(("plaza", "bo"), stacked)
  })

  expect broken == rule
}

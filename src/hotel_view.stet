// What one person is shown of a hotel.
import server/backend { User }
import ../share/cards { Card }
import ../share/guests { Guest }
import ../share/house_rules { LuckyNumber, Pace, Seat }
import ../share/names { Name }
import ../share/notebook { Notebook }
import ./access
import ./account
import ./hand { Hand }
import ./hotel { Hotel, Player }
import ./logbook { Entry }
import ./near_misses { NearMiss }
import ./notebooks
import ./rematch
import ./state { State }
import ./turn_spec { hand_of }

pub data PlayerView { key id: Text, seat: Seat, name: Name, is_host: Bool, is_robot: Bool }

pub data RemovedPerson { key id: Text, name: Name }

pub data GameView {
  turn: Int,
  current: Seat,
  guests: List<Guest>,
  checked_out: List<Guest>,
  turn_ends: Moment,
  resigned: List<Seat>,
  is_over: Bool,
  winners: List<Seat>,
  logbook: List<Entry>,
  notebooks: List<Notebook>,
  rematch_host: Name?,
  my_seat: Seat,
  my_lucky: List<LuckyNumber>,
  my_cards: List<Card>,
  my_near_misses: List<NearMiss>,
}

// `my_seat` and `game` are none for someone who only has the code.
pub data HotelView {
  code: Text,
  name: Name,
  pace: Pace,
  players: List<PlayerView>,
  removed: List<RemovedPerson>,
  my_seat: Seat?,
  is_hosting: Bool,
  is_dealt: Bool,
  am_removed: Bool,
  game: GameView?,
}

export query get(user: User, db: State, code: Text) -> HotelView {
  claim succeeds == db.hotels.has(code)
  claim if succeeds { is_true_view(result.game, db, user.id, code) }
  claim if succeeds { shows_removals_rightly(result, db, user.id, code) }

  hotel = access.invitation(db, code)
  removed = access.removed_seen_by(hotel, user.id)
  HotelView {
    code,
    name: Name(hotel.name),
    pace: hotel.pace,
    players: players_of(hotel),
    removed: removed.map(id => RemovedPerson { id, name: Name(account.name_of(db, id)) }),
    my_seat: hotel.seat_of(user.id),
    is_hosting: hotel.host_id == user.id,
    is_dealt: hotel.game is not none,
    am_removed: hotel.removed.has(user.id),
    game: game_of(db, user.id, code, hotel),
  }
}

// Just its players are shown a game, and they get it as it's saved, with their own hand.
spec fn is_true_view(shown: GameView?, db: State, user_id: Str, code: Str) -> Bool {
  hotel = db.hotels.row(code) else return false
  (some(game), some(seat), some(hand)) =
    (hotel.game, hotel.seat_of(user_id), hand_of(db, code, user_id)) else return shown is none
  view = shown else return false
  view.guests == game.guests
    and view.checked_out == game.checked_out
    and view.turn == game.turn
    and view.current == game.current
    and view.resigned == game.resigned
    and view.is_over == game.is_over()
    and view.winners == game.winners()
    and view.notebooks == notebooks.of_game(game, logbook.whole(db, code))
    and view.my_seat == seat
    and view.my_lucky == hand.lucky
    and view.my_near_misses == near_misses.of_player(seat, hand.lucky, logbook.whole(db, code))
    and every card: Card { view.my_cards.has(card) == hand.holds(card) }
}

// Each person is told whether they're kept out. Just the host gets the list, until the deal.
spec fn shows_removals_rightly(view: HotelView, db: State, user_id: Str, code: Str) -> Bool {
  hotel = db.hotels.row(code) else return false
  if view.am_removed != hotel.removed.has(user_id) { return false }
  if user_id != hotel.host_id or hotel.game is not none { return view.removed.is_empty() }
  view.removed.map(person => person.id) == hotel.removed
}

fn players_of(hotel: Hotel) -> List<PlayerView> {
  var players = List<PlayerView>()
  for seat, player in hotel.players {
    Player { id, name, is_robot } = player
    players.push(PlayerView { id, seat, name: Name(name), is_host: id == hotel.host_id, is_robot })
  }

  players
}

fn game_of(db: State, user_id: Str, code: Str, hotel: Hotel) -> GameView? {
  (game, hand) = (try hotel.game, try access.own_hand(db, user_id, code))
  my_seat = try hotel.seat_of(user_id)
  entries = logbook.whole(db, code)
  GameView {
    turn: game.turn,
    current: game.current,
    guests: game.guests,
    checked_out: game.checked_out,
    turn_ends: hotel.turn_ends(),
    resigned: game.resigned,
    is_over: game.is_over(),
    winners: game.winners(),
    logbook: logbook.newest(db, code),
    notebooks: notebooks.of_game(game, entries),
    rematch_host: rematch.waiting_host(db, hotel),
    my_seat,
    my_lucky: hand.lucky.list(),
    my_cards: hand.cards(),
    my_near_misses: near_misses.of_player(my_seat, hand.lucky, entries),
  }
}

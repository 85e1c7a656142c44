// A game that has been dealt, with its players. Every scene that plays a game has one of these.
import calls { ExportCall }
import test_tabs { BrowserTab }
import server/scenarios { TestClient, wait }
import ../../share/cards { Card }
import ../../share/guests { move_all, vacancies }
import ../../share/house_rules { CheckInRoom, Seat }
import ../absence
import ../dealing
import ../hand { Hand }
import ../hotel_view { GameView }
import ../lobby
import ../turns
import ./accounts { joined }
import ./lobbies { gather, hotel_tab, seen_by }
import ./stacked_deal { play_with_hands }

// The people are in order of seat, and any robots sit after them.
pub data Party { code: Text, players: List<TestClient> }

// Each turn is a card, and the room for its new guest.
pub type Turns = List<(Card, CheckInRoom)>

// ## Starting one

// The first of these people is the host.
pub fn start_game(people: [TestClient], name: Str = "The Ritz") -> Party {
  code = gather(people, name)
  people[0].send(Server.dealing.deal(code))
  Party { code, players: people }
}

// Starts a game between "ann", who is in seat 0, and "bo". `next_to_play` says who goes first.
pub fn start_duel() -> Party { start_game([joined("ann"), joined("bo")]) }

pub fn start_with_robots(host: TestClient, count: Int) -> Party {
  code = gather([host])
  for _ in 0..count { host.send(Server.lobby.add_robot(code)) }
  host.send(Server.dealing.deal(code))
  Party { code, players: [host] }
}

// Starts the server, deals these hands to Ann, Bo and so on, and runs a scene after these turns.
// Ann goes first.
pub fn play_after(hands: [Hand], turns: Turns, scene: fn(Party)) {
  play_with_hands(hands, () => {
    names = ["Ann", "Bo", "Cy", "Di", "Ed", "Flo"][..hands.size]
    party = start_game(names.map(name => joined(name.lower_ascii(), name)))
    party.play(turns)
    scene(party)
  })
}

// ## Looking at it

// The game as that player is sent it.
pub fn Party.game(self, seat: Seat = 0) -> GameView {
  seen_by(@players[seat], @code).game else panic("they aren't in a game")
}

// The seat whose turn it is, and the one beside it.
pub fn Party.next_to_play(self) -> (Seat, Seat) {
  current = @game().current
  (current, (current + 1) % @players.size)
}

pub fn Party.tab(self, seat: Seat) -> BrowserTab { hotel_tab(@players[seat], @code) }

// ## Playing it

pub fn Party.send<T: Owned>(self, seat: Seat, call: ExportCall<T>) -> T {
  @players[seat].send(call)
}

// This works out whose each turn is, since asking the server every time would slow a long game.
pub fn Party.play(self, turns: Turns) {
  game = @game()
  order = List
    .filled_by(@players.size, i => (game.current + i) % @players.size)
    .filter(seat => not game.resigned.has(seat))
  for i, (card, room) in turns {
    @send(order[i % order.size], Server.turns.play(@code, game.turn + i, card, room))
  }
}

// The call that plays that player's first card, and takes the highest empty room.
pub fn Party.plain_move(self, seat: Seat) -> ExportCall<()> {
  game = @game(seat)
  card = game.my_cards[0]
  Server.turns.play(@code, game.turn, card, vacancies(move_all(game.guests, card)).max())
}

pub fn Party.play_plainly(self, seat: Seat) { @send(seat, @plain_move(seat)) }

// Has everyone play plainly until the game is over, and returns it as the host sees it.
pub fn Party.play_out(self) -> GameView {
  loop {
    game = @game()
    if game.is_over { return game }
    @play_plainly(game.current)
  }
}

// Lets this many turns run out. Each is skipped by the player beside the late one.
pub fn Party.skip(self, count: Int) {
  for _ in 0..count {
    wait(2m)
    game = @game()
    @send((game.current + 1) % @players.size, Server.absence.skip(@code, game.turn))
  }
}

pub fn Party.resign(self, seat: Seat) { @send(seat, Server.absence.resign(@code)) }

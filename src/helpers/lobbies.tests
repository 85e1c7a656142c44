// A hotel before the deal, or as it looks to someone who has no seat. These go by a person and a
// code, since the seats can still change.
import test_tabs { BrowserTab }
import server/scenarios { TestClient }
import ../hotel_view { HotelView }
import ../hotels
import ../lobby

// The first of these opens a hotel, and the rest take seats in order. Returns its code.
pub fn gather(people: [TestClient], name: Str = "The Ritz") -> Text {
  code = people[0].send(Server.hotels.open(name, :brisk))
  for friend in people[1..] { friend.send(Server.lobby.join(code)) }
  code
}

pub fn seen_by(person: TestClient, code: Str) -> HotelView {
  person.send(Server.hotel_view.get(code))
}

// Opens the hotel's page. To have it on another of their devices, name that as the `browser`.
pub fn hotel_tab(person: TestClient, code: Str, browser: Str = "") -> BrowserTab {
  person.open_tab("/hotels/{code}", browser)
}

pub fn names(person: TestClient, code: Str) -> List<Text> {
  seen_by(person, code).players.map(player => Text(player.name))
}

// Returns the id of the player who is removed.
pub fn remove(host: TestClient, code: Str, name: Str) -> Text {
  players = seen_by(host, code).players
  player = players.first_where(it => Str(it.name) == name) else panic("they have a seat")
  host.send(Server.lobby.remove(code, player.id))
  player.id
}

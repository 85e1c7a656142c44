// One address serves as a hotel's invitation, its lobby and its game.
import ../../src/hotel_view
import ./layout { MemberLayout }
import ./lobby_view { Lobby }

view HotelScreen(code: Text) at "/hotels/{code}" in MemberLayout {
  live hotel = await Server.hotel_view.get(code)

  <title>{@hotel.name}</title>
  <Lobby hotel={@hotel}/>
}

// One address serves as a hotel's invitation, its lobby and its game.
import ../../src/hotel_view
import ./game_view { GameTable }
import ./layout { MemberLayout }
import ./lobby_view { Lobby }

view HotelScreen(code: Text) at "/hotels/{code}" in MemberLayout {
  live hotel = await Server.hotel_view.get(code)

  <title>{@hotel.name}</title>
  if @hotel.game is some(game) {
    <GameTable hotel={@hotel} game={game}/>
  } else {
    <Lobby hotel={@hotel}/>
  }
}

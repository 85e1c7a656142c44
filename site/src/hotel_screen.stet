// One address serves as a hotel's invitation, its lobby and its game.
import tab
import ../../src/hotel_view
import ./game_view { GameTable }
import ./layout { MemberLayout }
import ./lobby_view { Lobby }

view HotelScreen(code: Text) at "/hotels/{code}" in MemberLayout {
  live hotel = await Server.hotel_view.get(code)

  // The title says whose turn it is, and `follow_changes` rests while the tab is hidden.
  task keep_title_true {
    run while not tab.visible and @hotel.game?.is_over != true

    loop {
      await sleep(10s)
      Server.refresh()
    }
  }

  <title>"{@hotel.name}"</title>
  if @hotel.game is some(game) {
    <GameTable hotel={@hotel} game={game}/>
  } else {
    <Lobby hotel={@hotel}/>
  }
}

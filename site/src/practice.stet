// Hotels with no game in them, which show what the cards do.
import ../../share/cards { Card }
import ../../share/guests { Guest, move_all }
import ../../share/rooms
import ./building { Building }
import ./hand_view { CardFace }

fn first_guests() -> List<Guest> {
  var guests = List<Guest>()
  for seat, number in [1, 2, 5, 9, 14, 23] {
    guests.push(Guest { arrived: seat, seat, room: rooms.numbered(number) })
  }

  guests
}

pub view PracticeHotel() {
  var guests = first_guests()

  <div class="practice">
    <div class="stack">
      <Building guests={@guests}/>
      <button class="ghost" on.click={@guests = first_guests()}>"Start over"</button>
    </div>
    <div class="deck">
      for card in Card.all {
        <CardFace card={card} on.click={@guests = move_all(@guests, card)}/>
      }
    </div>
  </div>
}

// Plays a few cards by itself, and then rests.
pub view ShowHotel() {
  var guests = first_guests()
  var caption = "The night is young."

  task perform {
    for card in [Card.next_door, Card.double, Card.neighbors, Card.staircase, Card.mirror] {
      await sleep(3s)
      @guests = move_all(@guests, card)
      @caption = "{card.title}: {card.rule}"
    }
  }

  <figure>
    <Building guests={@guests} lucky={[27, 33, 45]}/>
    <figcaption>{@caption}</figcaption>
  </figure>
}

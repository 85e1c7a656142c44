// A drawing of the hotel. Each room that can be lucky has a window, and the guests beyond those are
// listed where the walls fade into the sky.
import icons { Icon }
import ../../share/cards { Card }
import ../../share/guests { Guest }
import ../../share/house_rules { CheckInRoom, highest_lucky, LuckyNumber, Seat }
import ../../share/rooms { per_floor, Room }
import ./notebook_view { NotebookSign, OpenNotebook, Stamp }
import ./tokens { animal, Token }

const floors = highest_lucky / per_floor

// The middle of a window, in percent from the top left corner of them all.
data Spot { x: Int, y: Int }

// A room that has no window is just above the top floor, so its guest flies off upward.
fn spot_of(room: Room) -> Spot {
  floor = if room.to_int() is some(number) { min((number - 1) / per_floor, floors) } else { floors }
  door = rooms.place_in_block(room, per_floor)
  Spot { x: (100 * door + 50) / per_floor, y: 100 - (100 * floor + 50) / floors }
}

fn is_upstairs(guest: Guest) -> Bool { guest.room.compare(rooms.numbered(highest_lucky)) > 0 }

// `before` has the guests where they really are, and `at_risk` those of the rivals' whom the card
// may check out, where it leaves them.
pub data Preview { card: Card, before: List<Guest>, at_risk: List<Guest> }

// The children are drawn over the windows.
pub view Building(
  guests: List<Guest>,
  checked_out: List<Guest> = [],
  lucky: List<LuckyNumber> = [],
  open: OpenNotebook? = none,
  preview: Preview? = none,
  children: view(),
  ...div,
) {
  // A guest keeps their place in this list as they move or check out, so that they slide there.
  live everyone = (guests + checked_out).sorted_by(guest => guest.arrived)

  <div class="building" role="group" aria-label="The hotel" ...>
    <Upstairs guests={guests.filter(is_upstairs)} preview={preview}/>
    <div class="facade">
      <div class="windows">
        for floor in reverse 0..floors {
          for door in 1..=per_floor {
            number = floor * per_floor + door
            <RoomWindow
              number={number}
              owner={guests.first_where(guest => guest.is_in(number))?.seat}
              is_lucky={lucky.any(it => it == number)}
              is_at_risk={preview?.at_risk.any(guest => guest.is_in(number)) == true}
              open={open}
            />
          }
        }
        if preview is some(Preview { card, before, .. }) { <Trails guests={before} card={card}/> }
        children()
        for guest in @everyone {
          <Figure guest={guest} has_left={checked_out.has(guest)}/>
        }
      </div>
    </div>
    <div class="awning"></div>
    <NotebookSign open={open}/>
  </div>
}

view RoomWindow(number: Int, owner: Seat?, is_lucky: Bool, is_at_risk: Bool, open: OpenNotebook?) {
  live occupant = match owner {
    some(seat) if is_at_risk => "a {animal(seat)} who may check out"
    some(seat) => "a {animal(seat)}"
    none => "empty"
  }

  live mark = open?.notebook.mark(number)
  live note = if open?.describe(number) is some(words) { ", {words}" } else { "" }

  <div
    class="window seat-{open?.notebook.seat else 0}"
    class.occupied={owner is not none}
    class.lucky={is_lucky}
    class.at-risk={is_at_risk}
    data-mark={@mark?.name}
    role="img"
    aria-label="{if is_lucky { "Lucky room" } else { "Room" }} {number}: {@occupant}{@note}"
  >
    <span class="door-number">"{number}"</span>
    if is_lucky { <Icon name={icons.star} class="star"/> }
    if is_at_risk { <Icon name={icons.triangle_alert} class="corner alarm"/> }
    if @mark is some(mark) and mark != :possible { <Stamp mark={mark} class="corner"/> }
  </div>
}

// A guest who has left swells toward the middle of the hotel, so as not to widen a phone's page.
view Figure(guest: Guest, has_left: Bool) {
  live spot = spot_of(guest.room)

  <div
    class="figure"
    class.away={is_upstairs(guest)}
    class.checked-out={has_left}
    style.left="{@spot.x}%"
    style.top="{@spot.y}%"
    style.transform-origin={if has_left { "{@spot.x}% 50%" } else { "center" }}
  >
    <Token seat={guest.seat}/>
  </div>
}

// A line from where each guest is to where the card would send them. None goes upstairs, where the
// tags have no fixed places, so it could end at someone else's. A tag says where it's from instead.
view Trails(guests: List<Guest>, card: Card) {
  <svg class="trails" aria-hidden="true">
    for guest in guests if not is_upstairs(guest) {
      start = spot_of(guest.room)
      end = spot_of(card.move(guest.room))
      <g class="seat-{guest.seat}">
        if not is_upstairs(guest.moved_by(card)) {
          <line x1="{start.x}%" y1="{start.y}%" x2="{end.x}%" y2="{end.y}%"/>
        }
        <circle cx="{start.x}%" cy="{start.y}%" r="4"/>
      </g>
    }
  </svg>
}

pub view Vacancy(room: CheckInRoom, seat: Seat, is_chosen: Bool, on.choose) {
  <button
    class="plain vacancy seat-{seat}"
    style.left="{spot_of(rooms.numbered(room)).x}%"
    aria-label="Check into room {room}"
    aria-pressed={is_chosen}
    on.click={on.choose()}
  >
    if is_chosen { <Token seat={seat}/> } else { <Icon name={icons.plus}/> }
  </button>
}

view Upstairs(guests: List<Guest>, preview: Preview?) {
  live were_downstairs = preview?.before.filter(guest => not is_upstairs(guest)) else []

  <div class="upstairs">
    <div class="roof">
      if preview is some(Preview { card, .. }) {
        <strong class="preview">"Preview: {card.title}"</strong>
      }
      <p>"Rooms {highest_lucky + 1} to ∞"</p>
    </div>
    <ul aria-label="Guests upstairs">
      for guest in by_room(guests) {
        <li>
          <Token seat={guest.seat}/>
          <span class="sr-only">"A {animal(guest.seat)} in room "</span>
          <span class="room-number">{rooms.with_commas(guest.room)}</span>
          if @were_downstairs.first_where(it => it.arrived == guest.arrived) is some(earlier) {
            <span class="origin seat-{guest.seat}">" from {earlier.room}"</span>
          }
        </li>
      }
    </ul>
  </div>
}

fn by_room(take guests: List<Guest>) -> List<Guest> {
  guests.sort_with((a, b) => a.room.compare(b.room) < 0)
  guests
}

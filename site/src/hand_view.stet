// A player's cards.
import icons { Icon }
import ../../share/cards { Card }
import ../../share/guests { Guest, move_all }
import ../../share/house_rules { LuckyNumber, Seat }
import ../../share/notebook { Notebook }
import ../../share/risks { Risk }
import ./wording

pub view Hand(
  cards: List<Card>,
  chosen: Card?,
  seat: Seat,
  guests: List<Guest>,
  lucky: List<LuckyNumber>,
  rivals: List<Notebook>,
  on.choose: Card,
) {
  live own_guests = guests.filter(guest => guest.seat == seat)

  <div class="hand" role="group" aria-label="Your cards">
    for card in cards {
      reached = lucky_rooms_reached(@own_guests, card, lucky)
      <CardFace card={card} aria-pressed={card == chosen} on.click={on.choose(card)}>
        <span class="hints">
          if not reached.is_empty() {
            <span class="reaches">
              <Icon name={icons.star}/>"Reaches {wording.listed(reached)}"
            </span>
          }
          <RiskHints risk={risks.of_card(card, guests, rivals)}/>
        </span>
      </CardFace>
    }
  </div>
}

view RiskHints(risk: Risk) {
  if risk.is_safe() { <span class="risk safe">"Safe"</span> }
  if risk.checks_out.ways > 0 {
    <span class="risk">"Rival checks out {risk.checks_out.percent()}%"</span>
  }
  if risk.wins.ways > 0 {
    <span class="risk wins">"Rival wins {risk.wins.percent()}%"</span>
  }
}

fn lucky_rooms_reached(own_guests: [Guest], card: Card, lucky: [LuckyNumber]) -> List<Text> {
  move_all(own_guests, card).filter(guest => guest.is_in_any(lucky)).map(guest => "{guest.room}")
}

pub view CardFace(card: Card, children: view(), ...button) {
  <button class="plain playing-card" data-card={card.name} ...>
    <span class="formula" aria-hidden="true">{formula(card)}</span>
    <strong>{card.title}</strong>
    <span class="rule">{card.rule}</span>
    children()
  </button>
}

table formula(card: Card) -> Str {
  :next_door   => "n + 1"
  :three_along => "n + 3"
  :elevator    => "n + 10"
  :double      => "2n"
  :odd_rooms   => "2n − 1"
  :neighbors   => "1 ⇄ 2"
  :mirror      => "1 ⇄ 10"
  :staircase   => "1 ⇄ 11"
  :carousel    => "n − 1 ↺"
}

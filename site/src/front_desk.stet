// Leads a player through their turn, and sends it.
import icons { Icon }
import ../../share/cards { Card }
import ../../share/house_rules { CheckInRoom }
import ../../src/turns

// What a player has chosen so far. It only counts during the turn that it was made for.
pub data Plan { turn: Int, card: Card? = none, room: CheckInRoom? = none }

pub view FrontDesk(code: Text, plan: Plan, is_my_turn: Bool, has_vacancy: Bool) {
  live is_ready =
    is_my_turn and plan.card is not none and (plan.room is not none or not has_vacancy)

  <div class="card desk">
    <p role="status">{advice(plan, is_my_turn, has_vacancy)}</p>
    <button
      class="primary"
      disabled={not @is_ready}
      on.click={
        card = plan.card else return
        await Server.turns.play(code, plan.turn, card, plan.room)
      }
    >
      <Icon name={icons.concierge_bell}/>
      "Ring the bell"
    </button>
  </div>
}

fn advice(plan: Plan, is_my_turn: Bool, has_vacancy: Bool) -> Text {
  match (is_my_turn, plan.card, plan.room) {
    (false, none, _) => "While you wait, press a card to see what it would do."
    (false, some(card), _) => "This is only a preview of {card.title}. Press it again to go back."
    (true, none, _) => "Choose a card. You'll see where everyone goes before you play it."
    (true, some(card), some(room)) =>
      "Play {card.title}, and check your new guest into room {room}."
    (true, some(_), none) if has_vacancy => "Now choose an empty room below ten for your new guest."
    (true, some(card), none) => "{card.title} leaves no room below ten, so nobody would check in."
  }
}

expect advice(Plan { turn: 11, card: :mirror }, is_my_turn: true, has_vacancy: false)
  == "Mirror leaves no room below ten, so nobody would check in."

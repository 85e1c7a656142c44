// A game, as one of its players sees it.
import widgets/dialog
import widgets/toasts
import ../../share/guests { move_all, unused, vacancies }
import ../../share/house_rules { Seat }
import ../../share/risks
import ../../src/absence
import ../../src/hotel_view { GameView, HotelView }
import ./building { Building, Preview, Vacancy }
import ./finale { Finale }
import ./front_desk { FrontDesk, Plan }
import ./hand_view { Hand }
import ./notebook_view { OpenNotebook }
import ./sidebar { Logbook, Scores }
import ./turn_clock { TurnClock }
import ./wording

pub view GameTable(hotel: HotelView, game: GameView) {
  live headline = wording.headline(hotel, game)
  var announced = game.checked_out.size
  var notebook_seat: Seat? = none
  live open = @notebook_seat.map(seat => {
    OpenNotebook { name: wording.name_of(hotel, seat), notebook: game.notebooks[seat] }
  })

  fn toggle_notebook(seat: Seat) {
    @notebook_seat = if seat == @notebook_seat { none } else { seat }

    // On a phone the scores are a long way below the hotel.
    if @notebook_seat is not none { Window.scroll_into_view("hotel") }
  }

  task announce_checkouts {
    restart on game.checked_out.size

    for i, guest in game.checked_out {
      if i >= @announced { toasts.show(wording.checkout(hotel, guest), kind: :success) }
    }

    @announced = game.checked_out.size
  }

  <title>"{@headline} · {hotel.name}"</title>
  <main class="game">
    <div class="stack">
      <header>
        <div>
          <p class="eyebrow">{hotel.name}</p>
          <h1 aria-live="polite">{@headline}</h1>
        </div>
        <div class="row">
          if is_taking_part(game) {
            if hotel.players.get(game.current)?.is_robot == false {
              <TurnClock hotel={hotel} game={game}/>
            }
            <button class="ghost" on.click={await resign(hotel.code)}>"Resign"</button>
          }
          <a class="button ghost" href="/rules?hotel={hotel.code}">"How to play"</a>
        </div>
      </header>
      // On a phone the logbook is out of sight.
      if game.logbook.first() is some(entry) and entry.event is :played(card, _, _) {
        <p class="narrow-only muted last-card">
          "{wording.subject(hotel, entry.seat)} played {card.title}. {card.rule}"
        </p>
      }
      <Board hotel={hotel} game={game} open={@open}/>
      if game.is_over { <Finale hotel={hotel} game={game}/> }
    </div>
    <aside class="stack">
      <Scores hotel={hotel} game={game} chosen={@notebook_seat} on.choose={toggle_notebook(value)}/>
      <Logbook hotel={hotel} game={game}/>
    </aside>
  </main>
}

fn is_taking_part(game: GameView) -> Bool {
  not game.is_over and not game.resigned.has(game.my_seat)
}

fn resign(code: Text) {
  is_sure = await dialog.confirm(
    "Resign?",
    detail: "You can still watch, but you can't rejoin this game or win it.",
    accept: "Resign from the game",
    is_destructive: true,
  )
  if is_sure { await Server.absence.resign(code) }
}

// While a card is chosen, the hotel is drawn as that card would leave it.
view Board(hotel: HotelView, game: GameView, open: OpenNotebook?) {
  var last_plan = Plan { turn: game.turn }
  live plan = if @last_plan.turn == game.turn and is_taking_part(game) {
    @last_plan
  } else {
    Plan { turn: game.turn }
  }

  live guests = if @plan.card is some(card) { move_all(game.guests, card) } else { game.guests }
  live empty_rooms = vacancies(@guests)
  live lucky = unused(game.my_lucky, game.my_seat, game.checked_out)
  live rivals = risks.rivals_of(game.my_seat, game.notebooks, game.resigned)
  live preview = @plan.card.map(card => Preview {
    card,
    before: game.guests,
    at_risk: @guests.filter(guest => risks.may_check_out(guest, @rivals)),
  })

  live is_my_turn = game.current == game.my_seat

  <Building
    id="hotel"
    guests={@guests}
    checked_out={game.checked_out}
    lucky={@lucky}
    open={open}
    preview={@preview}
  >
    if @preview is not none {
      for room in @empty_rooms if @is_my_turn {
        <Vacancy
          room={room}
          seat={game.my_seat}
          is_chosen={room == @plan.room}
          on.choose={@last_plan = Plan { ..@plan, room }}
        />
      }
    }
  </Building>
  if is_taking_part(game) {
    <div class="controls">
      <Hand
        cards={game.my_cards}
        chosen={@plan.card}
        seat={game.my_seat}
        guests={game.guests}
        lucky={@lucky}
        rivals={@rivals}
        on.choose={@last_plan = Plan {
          turn: game.turn,
          card: if value == @plan.card { none } else { value },
        }}
      />
      <FrontDesk
        code={hotel.code}
        plan={@plan}
        is_my_turn={@is_my_turn}
        has_vacancy={not @empty_rooms.is_empty()}
      />
    </div>
  }
}

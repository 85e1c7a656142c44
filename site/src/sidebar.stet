// The scores and the logbook, which are beside the hotel.
import icons { Icon }
import ../../share/guests { Guest }
import ../../share/house_rules { LuckyNumber, Seat }
import ../../src/hotel_view { GameView, HotelView, PlayerView }
import ../../src/logbook { Entry }
import ./notebook_view { Stamp }
import ./tokens { Token }
import ./wording

// `chosen` is the seat whose notebook is open.
pub view Scores(hotel: HotelView, game: GameView, chosen: Seat?, on.choose: Seat) {
  <ul class="card scores" aria-label="Players">
    for player in hotel.players {
      <Score
        player={player}
        game={game}
        is_chosen={player.seat == chosen}
        on.choose={on.choose(player.seat)}
      />
    }
  </ul>
}

view Score(player: PlayerView, game: GameView, is_chosen: Bool, on.choose) {
  live checked_out = game.checked_out.filter(guest => guest.seat == player.seat)
  live is_me = player.seat == game.my_seat

  <li class="seat-{player.seat}" class.current={player.seat == game.current and not game.is_over}>
    <Token seat={player.seat}/>
    <div class="who">
      <strong>
        {player.name}
        if @is_me { " (you)" }
        if player.is_robot { " (robot)" }
        if game.winners.has(player.seat) { <Icon name={icons.crown}/> }
      </strong>
      <small>
        {wording.score(game, player.seat)}
        if wording.near_miss_count(game, player.seat) is some(count) {
          ", "
          <span class="near-misses">{count}</span>
        }
      </small>
    </div>
    <button
      class="plain notebook"
      aria-label="{player.name}'s notebook"
      aria-pressed={is_chosen}
      on.click={on.choose()}
    >
      <Icon name={icons.notebook_pen}/>
    </button>
    if @is_me {
      <OwnKeys lucky={game.my_lucky} checked_out={@checked_out}/>
    } else {
      for guest in @checked_out { <UsedKey number="{guest.room}"/> }
      for _secret in @checked_out.size..game.my_lucky.size {
        <span class="key" role="img" aria-label="A secret number">"?"</span>
      }
    }
  </li>
}

view OwnKeys(lucky: List<LuckyNumber>, checked_out: List<Guest>) {
  for number in lucky {
    if checked_out.any(guest => guest.is_in(number)) {
      <UsedKey number="{number}"/>
    } else {
      <span class="key own" role="img" aria-label="Your lucky {number}">"{number}"</span>
    }
  }
}

view UsedKey(number: Text) {
  <span class="key used" role="img" aria-label="Checked out of {number}">
    <s>{number}</s><Stamp mark={:used} class="corner"/>
  </span>
}

pub view Logbook(hotel: HotelView, game: GameView) {
  <div class="card logbook">
    <h2 class="eyebrow">"Latest turns"</h2>
    if game.logbook.is_empty() {
      <p class="muted">
        "The gold windows are your lucky rooms, and only you can see them. Get guests of yours to two of them to win."
      </p>
    }
    <ol aria-live="polite">
      for entry in game.logbook { <LogbookLine hotel={hotel} game={game} entry={entry}/> }
    </ol>
  </div>
}

view LogbookLine(hotel: HotelView, game: GameView, entry: Entry) {
  live who = wording.subject(hotel, entry.seat)

  <li>
    <Token seat={entry.seat}/>
    <div>
      match entry.event {
        :skipped => "{@who} ran out of time."
        :resigned => "{@who} resigned."
        :played(card, room, checked_out) => {
          <p>
            "{@who} played "
            <strong data-tip={card.rule}>{card.title}</strong>
            if room is some(number) { " and took room {number}." } else { " and found no vacancy." }
          </p>
          for guest in checked_out {
            <p class="checkout">{wording.checkout(hotel, guest)}</p>
          }
          for miss in game.my_near_misses if miss.entry == entry.number key miss.room {
            <p class="near-miss">{wording.near_miss(game.my_seat, miss)}</p>
          }
        }
      }
    </div>
  </li>
}

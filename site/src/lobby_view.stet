// Where friends gather before the deal.
import browser { window }
import icons { Icon }
import router
import widgets/dialog
import widgets/toasts
import ../../share/codes
import ../../share/house_rules { max_players, min_players }
import ../../share/refusals
import ../../src/dealing
import ../../src/hotel_view { HotelView, PlayerView }
import ../../src/lobby
import ./tokens { animal, Token }

pub view Lobby(hotel: HotelView) {
  <main class="flow narrow">
    <hgroup class="marquee">
      if not hotel.am_removed {
        <p class="eyebrow">
          if hotel.my_seat is none { "You're invited to" } else { "Welcome to" }
        </p>
      }
      <h1>{hotel.name}</h1>
      <p>"{hotel.pace.label} · " <a href="/rules?hotel={hotel.code}">"How to play"</a></p>
    </hgroup>
    if hotel.my_seat is not none { <Invitation code={hotel.code}/> }
    <div class="card stack">
      <h2>"Players ({hotel.players.size} of {max_players})"</h2>
      <ul class="list" tabindex="-1">
        for player in hotel.players { <PlayerRow hotel={hotel} player={player}/> }
      </ul>
      if hotel.is_hosting {
        <HostButtons hotel={hotel}/>
      } else if hotel.my_seat is not none {
        <div class="row">
          <p class="muted">"Waiting for the host to deal."</p>
          <button class="ghost end" on.click={await Server.lobby.leave(hotel.code)}>
            "Give up my seat"
          </button>
        </div>
      } else if hotel.am_removed {
        <p class="alert">{refusals.removed}</p>
      } else if hotel.is_dealt {
        <p class="alert">"{refusals.already_dealt} Ask the host to invite you to the next one."</p>
      } else if hotel.players.size >= max_players {
        <p class="alert">{refusals.full}</p>
      } else {
        <button class="primary" on.click={await Server.lobby.join(hotel.code)}>
          "Take a seat"
        </button>
      }
    </div>
    if not hotel.removed.is_empty() { <RemovedPeople hotel={hotel}/> }
  </main>
}

view Invitation(code: Text) {
  action copy_link() {
    skip if running

    if await Clipboard.write("{window.origin}{router.url}") {
      toasts.show("The link is copied. Send it to your friends.", kind: :success)
    } else {
      toasts.show("The link couldn't be copied. Send this page's address instead.", kind: :error)
    }
  }

  <div class="card row">
    <div>
      <p class="muted">"Friends join with this code"</p>
      <p class="code">{codes.spaced(code)}</p>
    </div>
    <button class="end" on.click={copy_link()}><Icon name={icons.link}/>"Copy the link"</button>
  </div>
}

view PlayerRow(hotel: HotelView, player: PlayerView) {
  <li>
    <Token seat={player.seat}/>
    <div>
      <strong>{player.name}</strong>
      <small>"Plays the {animal(player.seat)}s"</small>
    </div>
    if player.seat == hotel.my_seat { <span class="badge">"You"</span> }
    if player.is_robot { <span class="badge">"Robot"</span> }
    if player.is_host {
      <span class="badge primary">"Host"</span>
    } else if hotel.is_hosting {
      <button
        class="ghost small"
        aria-label="Remove {player.name}"
        on.click={await Server.lobby.remove(hotel.code, player.id)}
      >
        "Remove"
      </button>
    }
  </li>
}

view RemovedPeople(hotel: HotelView) {
  <div class="card stack">
    <h2>"Removed"</h2>
    <ul class="list removed" tabindex="-1">
      for person in hotel.removed {
        <li>
          <div>{person.name}</div>
          <button
            class="ghost small"
            aria-label="Let back in: {person.name}"
            on.click={await Server.lobby.let_back_in(hotel.code, person.id)}
          >
            "Let back in"
          </button>
        </li>
      }
    </ul>
  </div>
}

view HostButtons(hotel: HotelView) {
  fn close() {
    detail = "Everyone loses their seat, and the code stops working."
    if await dialog.confirm(
      "Close {hotel.name}?",
      detail,
      accept: "Close it",
      is_destructive: true,
    ) {
      await Server.lobby.close(hotel.code)
      router.replace("/")
    }
  }

  if hotel.players.size < min_players {
    <p class="muted">"You need a rival. Wait here for your friends, or add a robot."</p>
  }
  <div class="row">
    <button
      class="primary"
      disabled={hotel.players.size < min_players}
      on.click={await Server.dealing.deal(hotel.code)}
    >
      "Deal the lucky numbers"
    </button>
    <button
      disabled={hotel.players.size >= max_players}
      on.click={await Server.lobby.add_robot(hotel.code)}
    >
      <Icon name={icons.bot}/>
      "Add a robot"
    </button>
    <button class="ghost end" on.click={await close()}>"Close the hotel"</button>
  </div>
}

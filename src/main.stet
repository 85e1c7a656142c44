// Starts the server, which embeds the built page. Its settings are HOST, PORT, HOSTS, DATA,
// STET_BEHIND_PROXY, ADMIN_EMAIL, ADMIN_PASSWORD and those in mail_settings.stet.

import cores
import settings
import system
import server/backend
import server/built_page
import server/compression
import server/config
import server/earlier_pages
import server/http
import server/private_rows
import server/saved_state
import ./access
import ./hotel_view
import ./near_misses
import ./people
import ./robots
import ./routes
import ./secrecy  // so that a release has to prove it
import ./state { database }
import ./turns

// No other code can look inside a saved hand.
claim never uses private_rows.read_as except [access.own_hand, state.State.rules]

// Nor can an index, which any query could then search.
claim never uses private_rows.Private.read_for_index

// And only these can ask for one. secrecy.stet has a proof about each.
claim never uses access.own_hand except [hotel_view.get, robots.choose_move, turns.take_turn]

// A robot's choice shows a card that it holds, so it's only made in order to be played.
claim never uses robots.choose_move except [robots.keep_playing]

// A turn is only taken by its player, or by the job that plays for the robots.
claim never uses turns.take_turn except [robots.keep_playing, turns.play]

// Near misses are only worked out to be shown, so they can't affect a turn or a robot's choice.
claim never uses near_misses.of_player except [hotel_view.get]

fn main() {
  system.private_file_modes()  // so that this machine's other users can't read what it saves
  host = settings.host("HOST") else "127.0.0.1"
  port = settings.port("PORT") else 8080
  routes.config().validate(host)  // so that a bad setting stops it before it upgrades the data
  var page = built_page.load()
  with saved_state.Store = database.open(state.store_options) {
    // After a deploy, a returning visitor then downloads only what has changed in the scripts.
    earlier_pages.remember(edit page, database.upload_folder().path)
    people.add_first_admin()

    // Up to four cores serve requests. They share what's provided above, and each has its own
    // copy of anything that's created inside this call (stet doc SERVICE.cores).
    cores.each(config.core_count(port), _ => {
      http.serve(
        host,
        port,
        routes.config(),
        routes.identify,
        backend.error_response,
        store: database.upkeep(),
        router => {
          routes.add(edit router)

          router.public_page("GET /*", page)
          router.health("/healthz", () => true)
        },
        order: compression.Gzipped(),
      )
    })
  }
}

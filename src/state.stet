// What the server saves, and the rules that it follows. Rows are held in memory, and each change is
// synced to a log on disk before the reply is sent.
import server/members
import server/private_rows { Private }
import server/saved_state
import server/store
import ../share/names { is_confusing }
import ./fair_play
import ./hand { Hand }
import ./hotel { Hotel }
import ./logbook { Entry }
import ./roles { Role }

// A form shows the message that follows each `where`.
pub type UserName = Text
  where not it.is_blank() and it.char_count() <= 100, "Enter a name of up to 100 characters."

// A robot waits this long, so that people can watch the last card take effect.
const robot_pause = 3s

// A dealt hotel is kept for good, so this stops one account from filling the server. It's enough
// for a game every two minutes for ten hours.
pub const max_hotels_a_day = 300

pub data HotelIndexes {
  current: store.Index<Text>,         // The people who are waiting or playing there.
  past: store.Index<(Text, Moment)>,  // Those who have finished, in order of time.
  robot_due: store.Due,
}

pub HotelIndexes is store.Indexes<Text, Hotel> {
  fn add_keys(edit self, _code: Text, hotel: Hotel) {
    for seat, player in hotel.players {
      if player.is_robot { continue }
      if hotel.finished_at(seat) is some(time) {
        @past.add((player.id, time))
      } else {
        @current.add(player.id)
      }
    }

    if hotel.robot_to_play() is not none { @robot_due.add(hotel.changed + robot_pause) }
  }
}

pub type State {
  // By user id. Show these to others, and not email addresses.
  pub names: store.Table<Text, UserName> = store.Table(),
  pub hotels: store.Table<Text, Hotel, store.InMemory, HotelIndexes> = store.Table(),  // by code
  pub hands: store.Table<(Text, Text), Private<Hand>> = store.Table(),  // by code and player id
  pub logbook: store.Table<(Text, Int), Entry> = store.Table(),  // by code and number
}

pub State is store.Tables

// Counts the hotels that this person is in now, or has finished with in the last 24 hours.
pub fn State.hotels_today(self, user_id: Str, now: Moment) -> Int {
  finished = @hotels.all_by(it => it.past).under(user_id).after((user_id, now - 24h)).count()
  finished + @hotels.count_by(it => it.current, user_id)
}

pub const database = saved_state.Database<State>.new()

// Users sign in with an email address that they've shown is theirs. Their session is in a cookie.
pub const store_options: saved_state.Options = saved_state.Options {
  members: members.Options {
    token_transport: :cookie,
    names: :confirmed_emails,
    // So that an admin who leaves can be removed by another. Any admin can then demote or disable
    // the rest, so say that in your README.
    top_role: Role.admin.rank(),
  },
}

pub State is saved_state.Stored {
  keeps_members = true
  keeps_jobs = true
  staff_role = Role.staff.rank()  // The lowest rank for an export that takes `Staff`.

  // This runs after every change, whichever mutation, job or sign-up made it. If a rule is broken,
  // nothing is saved. To add a rule, copy one of these, and test it in state.tests.
  fn rules(before: State, after: State, edit tx: saved_state.Tx) {
    // A new table won't compile until it's listed here. Give it a rule, or write `name: _`.
    State { names, hotels, hands, logbook } = after

    only_own_name = names.all_changes(before.names, (member_id, _, _) => member_id == tx.user_id)
    tx.guard_rule(
      "only staff can set someone else's name",
      only_own_name or tx.role >= Role.staff.rank(),
    )

    is_clear = names.all_new_values(before.names, name => name, name => not is_confusing(name))
    kept_names = tx.keeps_rule("nobody is newly named You", is_clear)
    proved require kept_names

    is_hosts_doing = hotels.all_changes(before.hotels, (_, was, now) => match (was, now) {
      (some(earlier), some(later)) => earlier.host_id == later.host_id
      (some(hotel), none) | (none, some(hotel)) => hotel.host_id == tx.user_id
      (none, none) => true
    })

    kept_hosts = tx.keeps_rule("only its one host opens or closes a hotel", is_hosts_doing)
    proved require kept_hosts

    is_own_seat = hotels.all_changes(before.hotels, (_, was, now) => {
      fair_play.changes_only_own_seat(was, now, tx.user_id) or was?.host_id == tx.user_id
    })

    kept_lobby = tx.keeps_rule("only the host changes more than their own seat", is_own_seat)
    proved require kept_lobby

    stays_out = hotels.all_changes(before.hotels, (_, was, now) => {
      fair_play.seats_nobody_removed(was, now)
    })

    kept_out = tx.keeps_rule("nobody who is kept out gets a seat", stays_out)
    proved require kept_out

    is_hosts_list = hotels.all_changes(before.hotels, (_, was, now) => {
      (some(earlier), some(later)) = (was, now) else return true
      later.removed == earlier.removed or (earlier.host_id == tx.user_id and later.game is none)
    })

    kept_list = tx.keeps_rule("only the host says who is kept out, before the deal", is_hosts_list)
    proved require kept_list

    is_remembered = hotels.all_changes(before.hotels, (_, was, now) => {
      fair_play.remembers_removals(was, now, tx.user_id)
    })

    kept_removals = tx.keeps_rule("just the people who were removed are kept out", is_remembered)
    proved require kept_removals

    is_within_limit = hotels.all_changes(before.hotels, (_, was, now) => {
      hotel = now else return true
      hotel.players.all(player => {
        was?.has_player(player.id) == true
          or after.hotels_today(player.id, tx.now) <= max_hotels_a_day
      })
    })

    tx.guard_rule("nobody is seated in more hotels than a day allows", is_within_limit)

    is_dealt_once = hotels.all_changes(before.hotels, (_, was, now) => {
      if was?.game is none { return now?.game is none or now?.host_id == tx.user_id }
      now?.game is not none and now?.players == was?.players
    })

    kept_deal = tx.keeps_rule("only the host deals, and that fixes the seats", is_dealt_once)
    proved require kept_deal

    is_in_turn = hotels.all_changes(before.hotels, (_, was, now) => {
      fair_play.moves_guests_in_turn(was, now, tx.user_id)
    })

    kept_turns = tx.keeps_rule("only the player whose turn it is moves the guests", is_in_turn)
    proved require kept_turns

    is_ended_by_right = hotels.all_changes(before.hotels, (code, was, now) => {
      entry = fair_play.new_entry(before, after, code)
      fair_play.ends_turn_by_right(was, now, entry, tx.user_id, tx.now)
    })

    kept_order =
      tx.keeps_rule("only its player ends a turn, or a rival once it's late", is_ended_by_right)
    proved require kept_order

    has_full_time = hotels.all_changes(before.hotels, (_, was, now) => {
      fair_play.keeps_clock(was, now, tx.now)
    })

    kept_clock = tx.keeps_rule("a turn's clock starts with it, and is left alone", has_full_time)
    proved require kept_clock

    is_own_choice = hotels.all_changes(before.hotels, (_, was, now) => {
      fair_play.resigns_only_self(was, now, tx.user_id)
    })

    kept_seats = tx.keeps_rule("players resign only for themselves, and for good", is_own_choice)
    proved require kept_seats

    stays_over = hotels.all_changes(before.hotels, (_, was, now) => {
      was?.game?.is_over() != true or now?.game == was?.game
    })

    kept_results = tx.keeps_rule("a game that's over never changes", stays_over)
    proved require kept_results

    only_grows = logbook.all_old_rows(before.logbook, _ => false)
    kept_logbook = tx.keeps_rule("the record of a turn is never changed", only_grows)
    proved require kept_logbook

    is_by_the_book = hotels.all_changes(before.hotels, (code, was, now) => {
      fair_play.follows_logbook(before, after, code, was, now)
    })

    kept_steps = tx.keeps_rule("a game changes only by the step that's recorded", is_by_the_book)
    proved require kept_steps

    is_truthful = logbook.all_changes(before.logbook, (key, was, now) => {
      was is not none or fair_play.records_a_change(before, after, key, now)
    })

    kept_truth = tx.keeps_rule("only what happened is recorded", is_truthful)
    proved require kept_truth

    is_dated = hotels.all_changes(before.hotels, (_, was, now) => {
      fair_play.dates_each_finish(was, now, tx.now)
    })

    kept_dates = tx.keeps_rule("a player's game is dated as it finishes, and for good", is_dated)
    proved require kept_dates

    has_same_luck = hands.all_changes(before.hands, (_, was, now) => keeps_its_luck(was, now))
    kept_luck = tx.keeps_rule("nobody's lucky numbers ever change", has_same_luck)
    proved require kept_luck

    is_own_deck = hands.all_changes(before.hands, (key, was, now) => {
      now == was or fair_play.may_change_hand(before, after, key)
    })

    kept_decks = tx.keeps_rule("a hand changes only by the deal and its owner's turns", is_own_deck)
    proved require kept_decks

    is_level = hotels.all_changes(before.hotels, (code, was, now) => {
      fair_play.begins_level(after, code, was, now)
    })

    kept_start = tx.keeps_rule("a game begins empty, with a hand for each player", is_level)
    proved require kept_start
  }
}

pub fn keeps_its_luck(was: Private<Hand>?, now: Private<Hand>?) -> Bool {
  earlier = was else return true
  reader = private_rows.read_as(earlier.owner)
  now?.read(reader)?.lucky == earlier.read(reader)?.lucky
}

// What the server saves. Rows are held in memory, and each change is synced to a log on disk before
// the reply is sent.
import server/members
import server/private_rows { Private }
import server/saved_state
import server/store
import ./hand { Hand }
import ./hotel { Hotel }
import ./logbook { Entry }
import ./roles { Role }
import ./saved_rules/deal_rules
import ./saved_rules/hand_rules
import ./saved_rules/lobby_rules
import ./saved_rules/logbook_rules
import ./saved_rules/name_rules
import ./saved_rules/player_rules
import ./saved_rules/removal_rules
import ./saved_rules/time_rules

// A form shows the message that follows each `where`.
pub type UserName = Text
  where not it.is_blank() and it.char_count() <= 100, "Enter a name of up to 100 characters."

// A robot waits this long, so that people can watch the last card take effect.
const robot_pause = 3s

// A dealt hotel is kept for good, so this stops one account from filling the server. It's enough
// for a game every two minutes for ten hours.
pub const max_hotels_a_day = 300

pub data HotelIndexes {
  current: store.Index<Text>,         // The people who are waiting or playing there.
  past: store.Index<(Text, Moment)>,  // Those who have finished, in order of time.
  robot_due: store.Due,
}

pub HotelIndexes is store.Indexes<Text, Hotel> {
  fn add_keys(edit self, _code: Text, hotel: Hotel) {
    for seat, player in hotel.players {
      if player.is_robot { continue }
      if hotel.finished_at(seat) is some(time) {
        @past.add((player.id, time))
      } else {
        @current.add(player.id)
      }
    }

    if hotel.robot_to_play() is not none { @robot_due.add(hotel.stage_began + robot_pause) }
  }
}

pub type State {
  // By user id. Show these to others, and not email addresses.
  pub names: store.Table<Text, UserName> = store.Table(),
  pub hotels: store.Table<Text, Hotel, store.InMemory, HotelIndexes> = store.Table(),  // by code
  pub hands: store.Table<(Text, Text), Private<Hand>> = store.Table(),  // by code and player id
  pub logbook: store.Table<(Text, Int), Entry> = store.Table(),  // by code and number
}

pub State is store.Tables

// Counts the hotels that this person is in now, or has finished with in the last 24 hours.
pub fn State.hotels_today(self, user_id: Str, now: Moment) -> Int {
  finished = @hotels.all_by(it => it.past).under(user_id).after((user_id, now - 24h)).count()
  finished + @hotels.count_by(it => it.current, user_id)
}

pub const database = saved_state.Database<State>.new()

// Users sign in with an email address that they've shown is theirs. Their session is in a cookie.
pub const store_options: saved_state.Options = saved_state.Options {
  members: members.Options {
    token_transport: :cookie,
    names: :confirmed_emails,
    // So that an admin who leaves can be removed by another. Any admin can then demote or disable
    // the rest.
    top_role: Role.admin.rank(),
  },
}

pub State is saved_state.Stored {
  keeps_members = true
  keeps_jobs = true
  staff_role = Role.staff.rank()  // The lowest rank for an export that takes `Staff`.

  // This runs after every change, whichever mutation, job or sign-up made it. If a rule is broken,
  // nothing is saved, and the log names the first such rule. Each subject has a file in
  // saved_rules/, and state.tests breaks each rule on purpose.
  //
  // The rules share the methods of Game and Hand with the mutations, since those have claims of
  // their own. They repeat the rest, such as the checks in access.stet, so that one slip can't
  // change both a mutation and the rule that would catch it.
  fn rules(before: State, after: State, edit tx: saved_state.Tx) {
    // A new table won't compile until it's listed here, as a reminder to give it a rule.
    State { names: _, hotels: _, hands: _, logbook: _ } = after

    name_rules.check(before, after, edit tx)
    lobby_rules.check(before, after, edit tx)
    removal_rules.check(before, after, edit tx)
    deal_rules.check(before, after, edit tx)
    player_rules.check(before, after, edit tx)
    logbook_rules.check(before, after, edit tx)
    time_rules.check(before, after, edit tx)
    hand_rules.check(before, after, edit tx)

    // A function passes on its helpers' `proved require` lines only if it has one of its own. This
    // one has every rule above proved of each mutation and job.
    proved require true
  }
}

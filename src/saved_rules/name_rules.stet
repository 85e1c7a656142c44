// The saved rules on people's names.
import server/saved_state { Tx }
import ../../share/names { is_confusing }
import ../roles { Role }
import ../state { State }

pub fn check(before: State, after: State, edit tx: Tx) {
  tx.guard_rule(
    "only staff can set someone else's name",
    after.names.all_changes(before.names, (member_id, _, _) => member_id == tx.user_id)
      or tx.role >= Role.staff.rank(),
  )

  kept = tx.keeps_rule(
    "nobody is newly named You",
    after.names.all_new_values(before.names, name => name, name => not is_confusing(name)),
  )
  proved require kept
}

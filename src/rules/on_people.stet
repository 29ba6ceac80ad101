// The rule on people's names, and what the other rules need to know of who is making a change.
import server/saved_state { Tx }
import ../roles { Role }
import ../state { State }

pub fn check(before: State, after: State, edit tx: Tx) {
  State { names, .. } = after
  only_own_name = names.all_changes(before.names, (member_id, _, _) => member_id == tx.user_id)
  tx.guard_rule(
    "only an admin can set someone else's name",
    only_own_name or tx.role >= Role.admin.rank,
  )
}

// A visitor or a job has production's rank too, but no user id.
pub fn is_production(tx: Tx) -> Bool { tx.role == Role.production.rank and tx.user_id != "" }

// The rules on changing a part or a gap. That every gap holds is in State.invariants.
import server/saved_state { Tx }
import ../roles { Role }
import ../state { State }

pub fn check(before: State, after: State, edit tx: Tx) {
  State { parts, gaps, exceptions, .. } = after
  is_engineer = tx.role == Role.engineer.rank
  only_engineers = parts.all_changes(before.parts, (_, _, _) => is_engineer)
    and gaps.all_changes(before.gaps, (_, _, _) => is_engineer)
  kept_only_engineers = tx.keeps_rule("only an engineer changes a drawing", only_engineers)
  proved require kept_only_engineers

  stays_same_part = parts.all_changes(before.parts, (id, old_row, new_row) => {
    (some(was), some(now)) = (old_row, new_row) else return true
    was.drawing.identity() == now.drawing.identity() or exceptions.count_by(it => it.part, id) == 0
  })

  kept_stays_same_part =
    tx.keeps_rule("a part that has exceptions isn't made into another", stays_same_part)
  proved require kept_stays_same_part
}

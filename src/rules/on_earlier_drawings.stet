// The rules on opening and closing an earlier drawing.
import server/saved_state { Tx }
import ../drawings { Stamp }
import ../register { EarlierDrawing }
import ../roles { Role }
import ../state { State }

pub fn check(before: State, after: State, edit tx: Tx) {
  State { parts, earlier, .. } = after
  only_closed = earlier.all_changes(before.earlier, (_, old_row, new_row) => {
    now = new_row else return false
    was = old_row else return now.closed is none
    now == was or is_proper_closing(was, now, tx)
  })

  kept_only_closed =
    tx.keeps_rule("only a reviewer ends an earlier drawing, once, in their own name", only_closed)
  proved require kept_only_closed

  was_replaced = earlier.all_changes(before.earlier, (_, old_row, new_row) => {
    (none, some(now)) = (old_row, new_row) else return true
    now.replaced == Stamp(tx)
      and before.parts.get(now.part_id)?.drawing == now.part
      and parts.get(now.part_id) is some(part)
      and not part.drawing.allowed().covers(now.part.allowed())
  })

  kept_was_replaced =
    tx.keeps_rule("an earlier drawing is the one that a change replaced", was_replaced)
  proved require kept_was_replaced
}

fn is_proper_closing(was: EarlierDrawing, now: EarlierDrawing, tx: Tx) -> Bool {
  tx.role == Role.reviewer.rank
    and was.closed is none
    and now.closed?.stamp == Stamp(tx)
    and now == EarlierDrawing { ..was, closed: now.closed }
}

// ## For State.invariants

pub fn parts_exist(before: State, after: State) -> Bool {
  State { parts, earlier, .. } = after
  earlier.all_changes(before.earlier, (_, _, new_row) => {
    now = new_row else return true
    now.closed is not none or parts.has(now.part_id)
  })
    and parts.all_changes(
      before.parts,
      (id, _, _) => parts.has(id) or not after.has_open_earlier_drawing(id),
    )
}

// The rules on the history of the parts and the gaps.
import server/saved_state { Tx }
import ../audit { has_happened, has_revision }
import ../drawings { Stamp }
import ../state { State }

pub fn check(before: State, after: State, edit tx: Tx) {
  State { parts, gaps, history, .. } = after
  history_stays = history.all_old_rows(before.history, _ => false)
  kept_history_stays = tx.keeps_rule("a revision is never changed or deleted", history_stays)
  proved require kept_history_stays

  on_record = parts.all_changes(before.parts, (id, _, _) => has_revision(before, after, :part, id))
    and gaps.all_changes(before.gaps, (id, _, _) => has_revision(before, after, :gap, id))
  kept_on_record = tx.keeps_rule("each change to a drawing is in the history", on_record)
  proved require kept_on_record

  revisions_are_true = history.all_changes(before.history, (number, _, new_row) => {
    revision = new_row else return true
    before.history.size() < number <= history.size()
      and revision.stamp == Stamp(tx)
      and has_happened(before, after, revision)
  })

  kept_revisions_are_true =
    tx.keeps_rule("a new revision is true, and comes last", revisions_are_true)
  proved require kept_revisions_are_true
}

// The rules on asking for an exception, and on what becomes of the request.
import server/saved_state { Tx }
import ../drawings { Stamp }
import ../effects
import ../register { Exception, Progress }
import ../roles { Role }
import ../stacks { OffSize }
import ../state { State }
import ./on_people { is_production }

pub fn check_asking(before: State, after: State, edit tx: Tx) {
  State { exceptions, .. } = after
  only_production = exceptions.all_changes(before.exceptions, (_, old_row, new_row) => {
    old_row is not none or (is_production(tx) and new_row?.requested == Stamp(tx))
  })

  kept_only_production = tx.keeps_rule("only production asks, in their own name", only_production)
  proved require kept_only_production

  within_limit = exceptions.all_changes(before.exceptions, (_, old_row, new_row) => {
    (none, some(now)) = (old_row, new_row) else return true
    now.request.quantity <= 1_000_000
  })

  kept_within_limit = tx.keeps_rule("a new request is for at most 1,000,000 pieces", within_limit)
  proved require kept_within_limit

  request_stays = exceptions.all_changes(before.exceptions, (_, old_row, new_row) => {
    was = old_row else return true
    new_row is some(now) and now == Exception { ..was, progress: now.progress }
  })

  kept_request_stays = tx.keeps_rule("a request is never changed or deleted", request_stays)
  proved require kept_request_stays
}

pub fn check_deciding(before: State, after: State, edit tx: Tx) {
  State { exceptions, .. } = after
  in_order = exceptions.all_changes(before.exceptions, (_, old_row, new_row) => {
    now = new_row else return true
    is_proper_step(old_row?.progress else :waiting, now, tx)
  })

  kept_in_order = tx.keeps_rule("each step is taken once, by the right person", in_order)
  proved require kept_in_order

  has_figures = exceptions.all_changes(before.exceptions, (number, old_row, new_row) => {
    (some(was), some(ruling)) = (old_row, new_row?.decision()) else return true
    was.progress is not :waiting
      or ruling.effects
        == effects.of(before, OffSize(number, was), stacks.open_at_turn(before, after, number))
  })

  kept_has_figures = tx.keeps_rule("a decision keeps the figures of its moment", has_figures)
  proved require kept_has_figures

  has_terms = exceptions.all_changes(before.exceptions, (_, old_row, new_row) => {
    (some(was), some(now)) = (old_row, new_row) else return true
    (:waiting, :open(ruling)) = (was.progress, now.progress) else return true
    ruling.terms is some(terms)
      and terms.pieces <= was.request.quantity
      and (terms.use_by.map(time => tx.now < time) else true)
  })

  kept_has_terms =
    tx.keeps_rule("a grant is for no more than was asked, and isn't overdue", has_terms)
  proved require kept_has_terms
}

// Whether the person who is making this change may bring an exception from `was` to where it is
// now.
fn is_proper_step(was: Progress, now: Exception, tx: Tx) -> Bool {
  is_reviewer = tx.role == Role.reviewer.rank
  is_own = now.requested.user_id == tx.user_id
  match (was, now.progress) {
    (:waiting, :open(ruling) | :refused(ruling)) =>
      is_reviewer and not is_own and ruling.stamp == Stamp(tx)
    (:waiting, :withdrawn(stamp)) => is_own and stamp == Stamp(tx)
    (:open(ruling), :closed(granted, closed)) =>
      is_reviewer and granted == ruling and closed.stamp == Stamp(tx)
    else => was == now.progress
  }
}

// ## For State.invariants

pub fn parts_exist(before: State, after: State) -> Bool {
  State { parts, exceptions, .. } = after
  exceptions.all_new_values(before.exceptions, row => row.request.part_id, id => parts.has(id))
    and parts.all_changes(
      before.parts,
      (id, _, _) => parts.has(id) or exceptions.count_by(it => it.part, id) == 0,
    )
}

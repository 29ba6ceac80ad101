// The rules on an exception's pieces: the count at its close, its entries and its use-by time.
import server/saved_state { Tx }
import ../drawings { Stamp }
import ../register { PieceEntry }
import ../roles { Role }
import ../state { State }
import ../stocks
import ./on_people { is_production }

pub fn check_closing(before: State, after: State, edit tx: Tx) {
  State { exceptions, .. } = after
  has_count = exceptions.all_changes(before.exceptions, (number, old_row, new_row) => {
    (some(:open(_)), some(:closed(_, closed))) =
      (old_row?.progress, new_row?.progress) else return true
    closed.left is some(left)
      and stocks.of(after, number)?.left() == left
      and (left <= 0 or not closed.note.is_blank())
  })

  kept_has_count = tx.keeps_rule("a close keeps the count left, and explains it", has_count)
  proved require kept_has_count
}

pub fn check_entries(before: State, after: State, edit tx: Tx) {
  State { entries, .. } = after
  properly_recorded = entries.all_changes(before.entries, (_, old_row, new_row) => {
    (none, some(entry)) = (old_row, new_row) else return true
    is_production(tx)
      and entry.stamp == Stamp(tx)
      and entry.voided is none
      and before.is_open(entry.exception)
  })

  kept_properly_recorded = tx.keeps_rule(
    "only production records pieces, in their own name, under an open exception",
    properly_recorded,
  )
  proved require kept_properly_recorded

  used_in_time = entries.all_changes(before.entries, (_, old_row, new_row) => {
    (none, some(entry)) = (old_row, new_row) else return true
    entry.fate is :scrapped
      or (stocks.of(before, entry.exception)?.use_by.map(time => tx.now < time) else true)
  })

  kept_used_in_time = tx.keeps_rule("no piece is used from its use-by time on", used_in_time)
  proved require kept_used_in_time

  only_voided = entries.all_changes(before.entries, (_, old_row, new_row) => {
    was = old_row else return true
    now = new_row else return false
    now == was or (is_proper_voiding(was, now, tx) and before.is_open(was.exception))
  })

  kept_only_voided =
    tx.keeps_rule("an entry of pieces is only ever voided, once, by the right person", only_voided)
  proved require kept_only_voided
}

fn is_proper_voiding(was: PieceEntry, now: PieceEntry, tx: Tx) -> Bool {
  is_author = tx.role == Role.production.rank and was.stamp.user_id == tx.user_id
  (tx.role == Role.reviewer.rank or is_author)
    and was.voided is none
    and now.voided?.stamp == Stamp(tx)
    and now == PieceEntry { ..was, voided: now.voided }
}

pub fn check_moves(before: State, after: State, edit tx: Tx) {
  State { moves, .. } = after
  properly_moved = moves.all_changes(before.moves, ((number, position), old_row, new_row) => {
    (none, some(move)) = (old_row, new_row) else return false
    tx.role == Role.reviewer.rank
      and move.stamp == Stamp(tx)
      and tx.now < move.use_by
      and before.is_open(number)
      and before.exceptions.get(number)?.requested.user_id != tx.user_id
      and position == before.moves.count_under(number) + 1
  })

  kept_properly_moved =
    tx.keeps_rule("a use-by time is moved by another reviewer, and each move stays", properly_moved)
  proved require kept_properly_moved
}

// ## For State.invariants

pub fn tallies_add_up(before: State, after: State) -> Bool {
  State { entries, tallies, .. } = after
  entries.totals_match(
    before.entries,
    key: entry => entry.exception,
    amount: entry => entry.counted_as(:used),
    totals: tallies,
    totals_before: before.tallies,
    total: tally => tally.used,
  )
    and entries.totals_match(
      before.entries,
      key: entry => entry.exception,
      amount: entry => entry.counted_as(:scrapped),
      totals: tallies,
      totals_before: before.tallies,
      total: tally => tally.scrapped,
    )
}

pub fn are_within_grants(before: State, after: State) -> Bool {
  after.tallies.all_changes(before.tallies, (number, _, new_row) => {
    tally = new_row else return true
    after.exceptions.get(number)?.terms() is some(terms)
      and i128(tally.used) + i128(tally.scrapped) <= i128(terms.pieces)
  })
}

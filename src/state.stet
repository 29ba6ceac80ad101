// What the server saves, and the rules that it follows. Rows are held in memory, and each change is
// synced to a log on disk before the reply is sent.
import server/members
import server/saved_state
import server/store
import ./audit { has_entry, has_happened }
import ./drawings { Gap, GapIndexes, Part, PartIndexes, Stamp, Stamped }
import ./effects
import ./figures
import ./ledger
import ./register { EarlierDrawing, EarlierIndexes, Exception, ExceptionIndexes, Progress }
import ./register { Move, PieceEntry, PieceEntryIndexes, Tally }
import ./revisions { Revision, RevisionIndexes }
import ./roles { Role }
import ./safety
import ./stacks { OffSize }
import ./stocks

// A form shows the message that follows each `where`.
pub type UserName = Text
  where not it.is_blank() and it.char_count() <= 100, "Enter a name of up to 100 characters."

// Everyone who is signed in may see all of these rows. Email addresses aren't among them.
pub type State {
  // By user id. Show these to others, and not email addresses.
  pub names: store.Table<Text, UserName> = store.Table(),
  pub parts: store.Table<Text, Stamped<Part>, store.InMemory, PartIndexes> = store.Table(),
  pub gaps: store.Table<Text, Stamped<Gap>, store.InMemory, GapIndexes> = store.Table(),
  pub exceptions: store.Table<Int, Exception, store.InMemory, ExceptionIndexes> = store.Table(),
  pub earlier: store.Table<Int, EarlierDrawing, store.InMemory, EarlierIndexes> = store.Table(),
  pub history: store.Table<Int, Revision, store.InMemory, RevisionIndexes> = store.Table(),
  pub entries: store.Table<Int, PieceEntry, store.InMemory, PieceEntryIndexes> = store.Table(),
  pub tallies: store.Table<Int, Tally> = store.Table(),  // by the exception's number

  // By the exception's number, and then from 1 in the order that they were made.
  pub moves: store.Table<(Int, Int), Move> = store.Table(),
}

pub State is store.Tables

pub fn State.has_open_earlier_drawing(self, part_id: Str) -> Bool {
  claim result == any number: Int {
    @earlier.row(number) is some(earlier) and earlier.part_id == part_id and earlier.closed is none
  }

  @earlier.all_with_key(it => it.part, part_id).values().any(earlier => earlier.closed is none)
}

pub fn State.is_open(self, number: Int) -> Bool { @exceptions.get(number)?.status() == some(:open) }

pub const database = saved_state.Database<State>.new()

// Users sign in with an email address that they've shown is theirs. Their session is in a cookie.
pub const store_options: saved_state.Options = saved_state.Options {
  members: members.Options {
    token_transport: :cookie,
    names: :confirmed_emails,
    // So that an admin who leaves can be removed by another. Any admin can then demote or disable
    // the rest, so say that in your README.
    top_role: Role.admin.rank,
  },
}

pub State is saved_state.Stored {
  keeps_members = true
  keeps_jobs = true
  staff_role = Role.admin.rank  // The lowest rank for an export that takes `Staff`.

  // This runs after every change, whichever mutation, job or sign-up made it. If a rule is broken,
  // nothing is saved.
  fn rules(before: State, after: State, edit tx: saved_state.Tx) {
    // A new table won't compile until it's listed here. Give it a rule, or write `name: _`.
    State { names, parts, gaps, exceptions, earlier, history, entries, tallies: _, moves } = after

    only_own_name = names.all_changes(before.names, (member_id, _, _) => member_id == tx.user_id)
    tx.guard_rule(
      "only an admin can set someone else's name",
      only_own_name or tx.role >= Role.admin.rank,
    )

    is_engineer = tx.role == Role.engineer.rank
    only_engineers = parts.all_changes(before.parts, (_, _, _) => is_engineer)
      and gaps.all_changes(before.gaps, (_, _, _) => is_engineer)
    kept_only_engineers = tx.keeps_rule("only an engineer changes a drawing", only_engineers)
    proved require kept_only_engineers

    stays_same_part = parts.all_changes(before.parts, (id, old_row, new_row) => {
      (some(was), some(now)) = (old_row, new_row) else return true
      was.drawing.identity() == now.drawing.identity()
        or exceptions.count_by(it => it.part, id) == 0
    })

    kept_stays_same_part =
      tx.keeps_rule("a part that has exceptions isn't made into another", stays_same_part)
    proved require kept_stays_same_part

    // A visitor or a job has production's rank too, but no user id.
    is_production = tx.role == Role.production.rank and tx.user_id != ""
    only_production = exceptions.all_changes(before.exceptions, (_, old_row, new_row) => {
      old_row is not none or (is_production and new_row?.requested == Stamp(tx))
    })

    kept_only_production = tx.keeps_rule("only production asks, in their own name", only_production)
    proved require kept_only_production

    within_limit = exceptions.all_changes(before.exceptions, (_, old_row, new_row) => {
      (none, some(now)) = (old_row, new_row) else return true
      now.request.quantity <= 1_000_000
    })

    kept_within_limit = tx.keeps_rule("a new request is for at most 1,000,000 pieces", within_limit)
    proved require kept_within_limit

    request_stays = exceptions.all_changes(before.exceptions, (_, old_row, new_row) => {
      was = old_row else return true
      new_row is some(now) and now == Exception { ..was, progress: now.progress }
    })

    kept_request_stays = tx.keeps_rule("a request is never changed or deleted", request_stays)
    proved require kept_request_stays

    in_order = exceptions.all_changes(before.exceptions, (_, old_row, new_row) => {
      now = new_row else return true
      is_proper_step(old_row?.progress else :waiting, now, tx)
    })

    kept_in_order = tx.keeps_rule("each step is taken once, by the right person", in_order)
    proved require kept_in_order

    has_figures = exceptions.all_changes(before.exceptions, (number, old_row, new_row) => {
      (some(was), some(ruling)) = (old_row, new_row?.decision()) else return true
      was.progress is not :waiting
        or ruling.effects
          == effects.of(before, OffSize(number, was), stacks.open_at_turn(before, after, number))
    })

    kept_has_figures = tx.keeps_rule("a decision keeps the figures of its moment", has_figures)
    proved require kept_has_figures

    has_terms = exceptions.all_changes(before.exceptions, (_, old_row, new_row) => {
      (some(was), some(now)) = (old_row, new_row) else return true
      (:waiting, :open(ruling)) = (was.progress, now.progress) else return true
      ruling.terms is some(terms)
        and terms.pieces <= was.request.quantity
        and (terms.use_by.map(time => tx.now < time) else true)
    })

    kept_has_terms =
      tx.keeps_rule("a grant is for no more than was asked, and isn't overdue", has_terms)
    proved require kept_has_terms

    has_count = exceptions.all_changes(before.exceptions, (number, old_row, new_row) => {
      (some(:open(_)), some(:closed(_, closed))) =
        (old_row?.progress, new_row?.progress) else return true
      closed.left is some(left)
        and stocks.of(after, number)?.left() == left
        and (left <= 0 or not closed.note.is_blank())
    })

    kept_has_count = tx.keeps_rule("a close keeps the count left, and explains it", has_count)
    proved require kept_has_count

    properly_recorded = entries.all_changes(before.entries, (_, old_row, new_row) => {
      (none, some(entry)) = (old_row, new_row) else return true
      is_production
        and entry.stamp == Stamp(tx)
        and entry.voided is none
        and before.is_open(entry.exception)
    })

    kept_properly_recorded = tx.keeps_rule(
      "only production records pieces, in their own name, under an open exception",
      properly_recorded,
    )
    proved require kept_properly_recorded

    used_in_time = entries.all_changes(before.entries, (_, old_row, new_row) => {
      (none, some(entry)) = (old_row, new_row) else return true
      entry.fate is :scrapped
        or (stocks.of(before, entry.exception)?.use_by.map(time => tx.now < time) else true)
    })

    kept_used_in_time = tx.keeps_rule("no piece is used from its use-by time on", used_in_time)
    proved require kept_used_in_time

    only_voided = entries.all_changes(before.entries, (_, old_row, new_row) => {
      was = old_row else return true
      now = new_row else return false
      now == was or (is_proper_voiding(was, now, tx) and before.is_open(was.exception))
    })

    kept_only_voided = tx.keeps_rule(
      "an entry of pieces is only ever voided, once, by the right person",
      only_voided,
    )
    proved require kept_only_voided

    properly_moved = moves.all_changes(before.moves, ((number, position), old_row, new_row) => {
      (none, some(move)) = (old_row, new_row) else return false
      tx.role == Role.reviewer.rank
        and move.stamp == Stamp(tx)
        and tx.now < move.use_by
        and before.is_open(number)
        and before.exceptions.get(number)?.requested.user_id != tx.user_id
        and position == before.moves.count_under(number) + 1
    })

    kept_properly_moved = tx.keeps_rule(
      "a use-by time is moved by another reviewer, and each move stays",
      properly_moved,
    )
    proved require kept_properly_moved

    only_closed = earlier.all_changes(before.earlier, (_, old_row, new_row) => {
      now = new_row else return false
      was = old_row else return now.closed is none
      now == was or is_proper_closing(was, now, tx)
    })

    kept_only_closed =
      tx.keeps_rule("only a reviewer ends an earlier drawing, once, in their own name", only_closed)
    proved require kept_only_closed

    was_replaced = earlier.all_changes(before.earlier, (_, old_row, new_row) => {
      (none, some(now)) = (old_row, new_row) else return true
      now.replaced == Stamp(tx)
        and before.parts.get(now.part_id)?.drawing == now.part
        and parts.get(now.part_id) is some(part)
        and not part.drawing.allowed().covers(now.part.allowed())
    })

    kept_was_replaced =
      tx.keeps_rule("an earlier drawing is the one that a change replaced", was_replaced)
    proved require kept_was_replaced

    history_stays = history.all_old_rows(before.history, _ => false)
    kept_history_stays = tx.keeps_rule("an entry is never changed or deleted", history_stays)
    proved require kept_history_stays

    on_record = parts.all_changes(before.parts, (id, _, _) => has_entry(before, after, :part, id))
      and gaps.all_changes(before.gaps, (id, _, _) => has_entry(before, after, :gap, id))
    kept_on_record = tx.keeps_rule("each change to a drawing is in the history", on_record)
    proved require kept_on_record

    entries_are_true = history.all_changes(before.history, (number, _, new_row) => {
      entry = new_row else return true
      before.history.size() < number <= history.size()
        and entry.stamp == Stamp(tx)
        and has_happened(before, after, entry)
    })

    kept_entries_are_true = tx.keeps_rule("a new entry is true, and comes last", entries_are_true)
    proved require kept_entries_are_true

    if not tx.skips_proof {
      // The rule above would share a mistake in `effects.of`, and this doesn't.
      proved require figures.decisions_are_true(before, after)

      // The main rule. No mutation leaves it to the guard in `invariants`, which would answer 500.
      proved require if safety.every_gap_holds(before) { safety.every_gap_holds(after) }
      proved require safety.drawn_pieces_still_count(before, after)
      proved require safety.open_exceptions_still_count(before, after)
      proved require safety.remembers_parts_in_gaps(before, after)

      // Nor does any leave it to the guard on the pieces that are taken.
      proved require if ledger.is_sound(before) { ledger.is_sound(after) }
    }
  }

  // These run after every change too, and on the rows that a new release starts with.
  fn invariants(before: State, after: State, edit checks: saved_state.Checks) {
    // If no gap fails, it's proved that no wiper can be built with a gap outside its limits.
    all_gaps_hold = stacks.failing_gap(after) is none
    checks.guard_rule("every gap's worst case is within its limits", all_gaps_hold)

    State { parts, exceptions, earlier, entries, tallies, .. } = after
    parts_exist = exceptions.all_new_values(
      before.exceptions,
      row => row.request.part_id,
      id => parts.has(id),
    )
      and parts.all_changes(
        before.parts,
        (id, _, _) => parts.has(id) or exceptions.count_by(it => it.part, id) == 0,
      )
    kept_parts_exist = checks.keeps_rule("an exception's part exists", parts_exist)
    proved require kept_parts_exist

    open_parts_exist = earlier.all_changes(before.earlier, (_, _, new_row) => {
      now = new_row else return true
      now.closed is not none or parts.has(now.part_id)
    })
      and parts.all_changes(
        before.parts,
        (id, _, _) => parts.has(id) or not after.has_open_earlier_drawing(id),
      )
    kept_open_parts_exist =
      checks.keeps_rule("an open earlier drawing's part exists", open_parts_exist)
    proved require kept_open_parts_exist

    tallies_add_up = entries.totals_match(
      before.entries,
      key: entry => entry.exception,
      amount: entry => entry.counted_as(:used),
      totals: tallies,
      totals_before: before.tallies,
      total: tally => tally.used,
    )
      and entries.totals_match(
        before.entries,
        key: entry => entry.exception,
        amount: entry => entry.counted_as(:scrapped),
        totals: tallies,
        totals_before: before.tallies,
        total: tally => tally.scrapped,
      )
    kept_tallies_add_up = checks.keeps_rule("a tally is the sum of its entries", tallies_add_up)
    proved require kept_tallies_add_up

    within_grant = tallies.all_changes(before.tallies, (number, _, new_row) => {
      tally = new_row else return true
      exceptions.get(number)?.terms() is some(terms)
        and i128(tally.used) + i128(tally.scrapped) <= i128(terms.pieces)
    })

    checks.guard_rule("no more pieces are taken than were granted", within_grant)
  }
}

// Whether the person who is making this change may bring an exception from `was` to where it is
// now.
fn is_proper_step(was: Progress, now: Exception, tx: saved_state.Tx) -> Bool {
  is_reviewer = tx.role == Role.reviewer.rank
  is_own = now.requested.user_id == tx.user_id
  match (was, now.progress) {
    (:waiting, :open(ruling) | :refused(ruling)) =>
      is_reviewer and not is_own and ruling.stamp == Stamp(tx)
    (:waiting, :withdrawn(stamp)) => is_own and stamp == Stamp(tx)
    (:open(ruling), :closed(granted, closed)) =>
      is_reviewer and granted == ruling and closed.stamp == Stamp(tx)
    else => was == now.progress
  }
}

fn is_proper_closing(was: EarlierDrawing, now: EarlierDrawing, tx: saved_state.Tx) -> Bool {
  tx.role == Role.reviewer.rank
    and was.closed is none
    and now.closed?.stamp == Stamp(tx)
    and now == EarlierDrawing { ..was, closed: now.closed }
}

fn is_proper_voiding(was: PieceEntry, now: PieceEntry, tx: saved_state.Tx) -> Bool {
  is_author = tx.role == Role.production.rank and was.stamp.user_id == tx.user_id
  (tx.role == Role.reviewer.rank or is_author)
    and was.voided is none
    and now.voided?.stamp == Stamp(tx)
    and now == PieceEntry { ..was, voided: now.voided }
}

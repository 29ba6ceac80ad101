// What the server saves. Rows are held in memory, and each change is synced to a log on disk before
// the reply is sent. src/rules/ has the rules that they follow, with a file for each subject.
import server/saved_state
import server/store
import ./drawings { Gap, GapIndexes, Part, PartIndexes, Stamped }
import ./figures
import ./ledger
import ./register { EarlierDrawing, EarlierIndexes, Exception, ExceptionIndexes }
import ./register { Move, PieceEntry, PieceEntryIndexes, Tally }
import ./revisions { Revision, RevisionIndexes }
import ./roles { Role }
import ./rules/on_drawings
import ./rules/on_earlier_drawings
import ./rules/on_history
import ./rules/on_people
import ./rules/on_pieces
import ./rules/on_requests
import ./safety
import ./stacks

// A form shows the message that follows each `where`.
pub type UserName = Text
  where not it.is_blank() and it.char_count() <= 100, "Enter a name of up to 100 characters."

// Everyone who is signed in may see all of these rows. Email addresses aren't among them.
pub type State {
  // By user id. Show these to others, and not email addresses.
  pub names: store.Table<Text, UserName> = store.Table(),
  pub parts: store.Table<Text, Stamped<Part>, store.InMemory, PartIndexes> = store.Table(),
  pub gaps: store.Table<Text, Stamped<Gap>, store.InMemory, GapIndexes> = store.Table(),
  pub exceptions: store.Table<Int, Exception, store.InMemory, ExceptionIndexes> = store.Table(),
  pub earlier: store.Table<Int, EarlierDrawing, store.InMemory, EarlierIndexes> = store.Table(),
  pub history: store.Table<Int, Revision, store.InMemory, RevisionIndexes> = store.Table(),
  pub entries: store.Table<Int, PieceEntry, store.InMemory, PieceEntryIndexes> = store.Table(),
  pub tallies: store.Table<Int, Tally> = store.Table(),  // by the exception's number

  // By the exception's number, and then from 1 in the order that they were made.
  pub moves: store.Table<(Int, Int), Move> = store.Table(),
}

pub State is store.Tables

pub fn State.has_open_earlier_drawing(self, part_id: Str) -> Bool {
  claim result == any number: Int {
    @earlier.row(number) is some(earlier) and earlier.part_id == part_id and earlier.closed is none
  }

  @earlier.all_with_key(it => it.part, part_id).values().any(earlier => earlier.closed is none)
}

pub fn State.is_open(self, number: Int) -> Bool { @exceptions.get(number)?.status() == some(:open) }

pub const database = saved_state.Database<State>.new()

pub State is saved_state.Stored {
  keeps_members = true
  keeps_jobs = true
  staff_role = Role.admin.rank  // The lowest rank for an export that takes `Staff`.

  // This runs after every change, whichever mutation, job or sign-up made it. If a rule is broken,
  // nothing is saved.
  fn rules(before: State, after: State, edit tx: saved_state.Tx) {
    // A new table won't compile until it's listed here. Give it a rule in src/rules/.
    State {
      names: _,
      parts: _,
      gaps: _,
      exceptions: _,
      earlier: _,
      history: _,
      entries: _,
      tallies: _,
      moves: _,
    } = after

    on_people.check(before, after, edit tx)
    on_drawings.check(before, after, edit tx)
    on_requests.check_asking(before, after, edit tx)
    on_requests.check_deciding(before, after, edit tx)
    on_pieces.check_closing(before, after, edit tx)
    on_pieces.check_entries(before, after, edit tx)
    on_pieces.check_moves(before, after, edit tx)
    on_earlier_drawings.check(before, after, edit tx)
    on_history.check(before, after, edit tx)

    // These harms are ruled out by proof alone. Call each check from here, and not through a
    // helper, since only a function with `proved require` lines passes its callees' on to the
    // mutations.
    if not tx.skips_proof {
      // The rule on a decision's figures would share a mistake in `effects.of`, and this doesn't.
      proved require figures.decisions_are_true(before, after)

      // The main rule. No mutation leaves it to the guard in `invariants`, which would answer 500.
      proved require if safety.every_gap_holds(before) { safety.every_gap_holds(after) }
      proved require safety.drawn_pieces_still_count(before, after)
      proved require safety.open_exceptions_still_count(before, after)
      proved require safety.remembers_parts_in_gaps(before, after)

      // Nor does any leave it to the guard on the pieces that are taken.
      proved require if ledger.is_sound(before) { ledger.is_sound(after) }
    }
  }

  // These run after every change too, and on the rows that a new release starts with.
  fn invariants(before: State, after: State, edit checks: saved_state.Checks) {
    // If no gap fails, it's proved that no wiper can be built with a gap outside its limits.
    all_gaps_hold = stacks.failing_gap(after) is none
    checks.guard_rule("every gap's worst case is within its limits", all_gaps_hold)

    kept_parts_exist =
      checks.keeps_rule("an exception's part exists", on_requests.parts_exist(before, after))
    proved require kept_parts_exist

    kept_open_parts_exist = checks.keeps_rule(
      "an open earlier drawing's part exists",
      on_earlier_drawings.parts_exist(before, after),
    )
    proved require kept_open_parts_exist

    kept_tallies_add_up = checks.keeps_rule(
      "a tally is the sum of its entries",
      on_pieces.tallies_add_up(before, after),
    )
    proved require kept_tallies_add_up

    within_grants = on_pieces.are_within_grants(before, after)
    checks.guard_rule("no more pieces are taken than were granted", within_grants)
  }
}

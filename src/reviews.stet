// What quality reviewers do: grant or refuse a request, move a use-by time, and close an exception
// or an earlier drawing.
import calls { Seen }
import server/backend { Tx, User }
import ../share/status { label, pieces_text }
import ../share/stock
import ./access
import ./drawings { Note, Stamp }
import ./exceptions { Case }
import ./figures
import ./ledger
import ./register {
  Closing, EarlierDrawing, Exception, Move, Progress, Quantity, Reason, Ruling, Terms,
}
import ./roles { Role }
import ./safety
import ./stacks
import ./state { State }
import ./stocks

const out_of_date = "The figures have changed since you saw them. Check them, and decide again."

spec fn progress_of(db: State, number: Int) -> Progress? { db.exceptions.row(number)?.progress }

spec fn ruling_on(case: Case, tx: Tx, note: Note, terms: Terms?) -> Ruling {
  Ruling { stamp: Stamp { user_id: tx.user_id, at: tx.now }, note, effects: case.effects, terms }
}

spec fn asked_for(db: State, number: Int) -> Int {
  db.exceptions.row(number)?.request.quantity else 0
}

// Whether the drawing and the figures that a reviewer saw are still true.
spec fn is_up_to_date(db: State, case: Case) -> Bool {
  db.exceptions.row(case.number) is some(exception)
    and db.parts.row(exception.request.part_id)?.drawing == case.part
    and figures.are_current(db, case.number, case.effects)
}

// Whether this is a reviewer, looking at someone else's waiting request as it would be shown now.
spec fn may_decide(db: State, user: User, case: Case) -> Bool {
  user.role == Role.reviewer.rank
    and db.exceptions.row(case.number) is some(exception)
    and exception.progress is :waiting
    and exception.requested.user_id != user.id
    and exceptions.case_now(db, user, case.number) returns shown
    and shown == case
}

// Without `pieces`, the grant is for all that was asked for.
export mutation grant(
  user: User,
  edit db: State,
  edit tx: Tx,
  seen: Seen<Case>,
  note: Note,
  pieces: Int? = none,
  use_by: Moment? = none,
) {
  spec asked = asked_for(old db, seen.value.number)
  claim if succeeds {
    is_up_to_date(old db, seen.value)
      and progress_of(db, seen.value.number) is some(:open(granted))
      and granted == ruling_on(seen.value, old tx, note, granted.terms)
      and granted.terms is some(given)
      and given.pieces == (pieces else asked)
      and given.use_by == use_by
  }

  // A request that's shown as fitting is granted on any proper terms, and no other is.
  claim if safety.every_gap_holds(old db) and may_decide(old db, user, seen.value) {
    succeeds
      == (figures.show_a_fit(seen.value.effects)
        and 1 <= (pieces else asked) <= asked
        and (if use_by is some(time) { (old tx).now < time }))
  }

  number = seen.value.number
  exception = access.exception_to(db, user, number, :grant)
  case = exceptions.case_now(db, user, number)
  terms = checked_terms(tx, exception.request.quantity, pieces, use_by)
  ruling = Ruling { stamp: Stamp(tx), note, effects: case.effects, terms }
  db.exceptions.put(number, Exception { ..exception, progress: :open(ruling) })
  proof if safety.every_gap_holds(old db) {
    figures.verdict_foretells_the_check(old db, db, number, case.effects)
  }

  // A reviewer who has lost a race would fail both of these, and the first tells them more.
  stacks.check_gaps(db)
  seen.check_unchanged(case, out_of_date)
}

fn checked_terms(tx: Tx, asked: Quantity, pieces: Int?, use_by: Moment?) -> Terms {
  granted = pieces else asked
  if not 1 <= granted <= asked {
    fail calls.invalid(
      "Grant from 1 piece up to the {asked.with_commas()} asked for.",
      field: "pieces",
    )
  }

  if use_by is some(time) { check_future(tx, time) }
  Terms { pieces: granted, use_by }
}

pub fn check_future(tx: Tx, use_by: Moment) {
  if use_by <= tx.now {
    fail calls.invalid("Choose a time in the future.", field: "use_by")
  }
}

export mutation refuse(user: User, edit db: State, edit tx: Tx, seen: Seen<Case>, note: Reason) {
  claim if succeeds {
    is_up_to_date(old db, seen.value)
      and progress_of(db, seen.value.number)
        == some(:refused(ruling_on(seen.value, old tx, note, none)))
  }

  claim if may_decide(old db, user, seen.value) { succeeds }

  number = seen.value.number
  exception = access.exception_to(db, user, number, :refuse)
  case = exceptions.case_now(db, user, number)
  seen.check_unchanged(case, out_of_date)
  ruling = Ruling { stamp: Stamp(tx), note, effects: case.effects }
  db.exceptions.put(number, Exception { ..exception, progress: :refused(ruling) })
}

// This also sets the first one, for an exception that was granted with none.
export mutation move_use_by(
  user: User,
  edit db: State,
  edit tx: Tx,
  number: Int,
  use_by: Moment,
  reason: Reason,
) {
  claim succeeds
    == (user.role == Role.reviewer.rank
      and progress_of(old db, number) is some(:open(_))
      and (old db).exceptions.row(number)?.requested.user_id != user.id
      and (old tx).now < use_by)
  claim if succeeds {
    stocks.of(db, number)?.use_by == use_by and figures.rest_on_same_rows(old db, db)
  }

  _ = access.exception_to(db, user, number, :move)
  check_future(tx, use_by)
  position = db.moves.count_under(number) + 1
  db.moves.insert((number, position), Move { use_by, reason, stamp: Stamp(tx) })
}

// `seen` is the number of pieces that were left.
export mutation close(
  user: User,
  edit db: State,
  edit tx: Tx,
  number: Int,
  seen: Seen<Int>,
  note: Note,
) {
  claim if ledger.is_sound(old db) {
    succeeds
      == (user.role == Role.reviewer.rank
        and progress_of(old db, number) is some(:open(_))
        and seen.value == ledger.left(old db, number)
        and (seen.value == 0 or not note.is_blank()))
  }

  claim if succeeds {
    progress_of(db, number) is some(:closed(_, closed))
      and closed.note == note
      and closed.left == seen.value
  }

  exception = access.exception_to(db, user, number, :close)
  granted = exception.decision() else panic("only an open exception gets this far")
  left = stocks.of_open(db, number).left()
  seen.check_unchanged(
    left,
    "The count has changed since you saw it. {label(number)} now has {pieces_text(left)} left.",
  )
  stock.check_explained(left, note)
  closed = Closing { stamp: Stamp(tx), note, left }
  db.exceptions.put(number, Exception { ..exception, progress: :closed(granted, closed) })
}

// This needs no Seen, since an earlier drawing's range never changes.
export mutation close_earlier(user: User, edit db: State, edit tx: Tx, number: Int, note: Note) {
  claim succeeds
    == (user.role == Role.reviewer.rank and (old db).earlier.row(number)?.status() == some(:open))
  claim if succeeds {
    db.earlier.row(number)?.closed is some(closed)
      and closed.note == note
      and db.earlier.differs_only_at((old db).earlier, number)
  }

  earlier = access.earlier_drawing_to_close(db, user, number)
  db.earlier.put(number, EarlierDrawing { ..earlier, closed: Closing { stamp: Stamp(tx), note } })
}

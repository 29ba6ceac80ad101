// What quality reviewers do: grant or refuse a request, and later close the exception.
import calls { Seen }
import server/backend { Tx, User }
import ./access
import ./drawings { Note, Stamp }
import ./exceptions { Case }
import ./register { Closing, Exception, Reason, Ruling }
import ./stacks
import ./state { State }

const out_of_date = "The figures have changed since you saw them. Check them, and decide again."

export mutation grant(user: User, edit db: State, edit tx: Tx, seen: Seen<Case>, note: Note) {
  number = seen.value.number
  exception = access.exception_to(db, user, number, :grant)
  case = exceptions.case_now(db, user, number)
  ruling = Ruling { stamp: Stamp(tx), note, effects: case.effects }
  db.exceptions.put(number, Exception { ..exception, progress: :open(ruling) })

  // A reviewer who has lost a race would fail both of these, and the first tells them more.
  stacks.check_gaps(db)
  seen.check_unchanged(case, out_of_date)
}

export mutation refuse(user: User, edit db: State, edit tx: Tx, seen: Seen<Case>, note: Reason) {
  number = seen.value.number
  exception = access.exception_to(db, user, number, :refuse)
  case = exceptions.case_now(db, user, number)
  seen.check_unchanged(case, out_of_date)
  ruling = Ruling { stamp: Stamp(tx), note, effects: case.effects }
  db.exceptions.put(number, Exception { ..exception, progress: :refused(ruling) })
}

// This needs no Seen, since a request never changes, and a closed exception is never reopened.
export mutation close(user: User, edit db: State, edit tx: Tx, number: Int, note: Note) {
  exception = access.exception_to(db, user, number, :close)
  granted = exception.decision() else panic("only an open exception gets this far")
  closed = Closing { stamp: Stamp(tx), note }
  db.exceptions.put(number, Exception { ..exception, progress: :closed(granted, closed) })
}

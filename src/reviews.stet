// What quality reviewers do: grant or refuse a request, and later close the exception.
import server/backend { Tx, User }
import ./access
import ./drawings { Note, Stamp }
import ./register { Exception, Reason, Ruling }
import ./stacks
import ./state { State }

export mutation grant(user: User, edit db: State, edit tx: Tx, number: Int, note: Note) {
  exception = access.exception_to(db, user, number, :grant)
  ruling = Ruling { stamp: Stamp(tx), note }
  db.exceptions.put(number, Exception { ..exception, progress: :open(ruling) })
  stacks.check_gaps(db)
}

export mutation refuse(user: User, edit db: State, edit tx: Tx, number: Int, note: Reason) {
  exception = access.exception_to(db, user, number, :refuse)
  ruling = Ruling { stamp: Stamp(tx), note }
  db.exceptions.put(number, Exception { ..exception, progress: :refused(ruling) })
}

// This needs no Seen, since a request never changes, and a closed exception is never reopened.
export mutation close(user: User, edit db: State, edit tx: Tx, number: Int, note: Note) {
  exception = access.exception_to(db, user, number, :close)
  :open(granted) = exception.progress else panic("only an open exception gets this far")
  closed = Ruling { stamp: Stamp(tx), note }
  db.exceptions.put(number, Exception { ..exception, progress: :closed(granted, closed) })
}

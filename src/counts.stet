// Counting an open exception's pieces down, as production takes them from the batch.
import calls
import fields
import extra/data_table { Query, ServerPage }
import server/backend { Now, Tx, User }
import ../share/status { Status, label, pieces_text }
import ../share/stock { Mark }
import ./access
import ./account
import ./drawings { Note, Stamp }
import ./figures
import ./ledger
import ./register { Fate, PieceEntry, Quantity, Reason, Tally, Voiding }
import ./roles { Role }
import ./state { State }
import ./stocks

export mutation record(
  user: User,
  edit db: State,
  edit tx: Tx,
  number: Int,
  fate: Fate,
  count: Quantity,
  note: Note,
) {
  claim if ledger.is_sound(old db) {
    succeeds
      == (user.role == Role.production.rank
        and (old db).exceptions.row(number)?.progress is some(:open(_))
        and count <= ledger.left(old db, number)
        and (if fate is :used and stocks.of(old db, number)?.use_by is some(time) {
          (old tx).now < time
        }))
  }

  claim if succeeds {
    db.entries.row((old db).entries.size() + 1) is some(saved)
      and (saved.exception, saved.fate, saved.count, saved.note) == (number, fate, count, note)
      and figures.rest_on_same_rows(old db, db)
  }

  _ = access.exception_to(db, user, number, :record)
  stock = stocks.of_open(db, number)
  if count > stock.left() {
    fail calls.invalid(
      "That's too many. {label(number)} has {pieces_text(stock.left())} left.",
      field: "count",
    )
  }

  if fate is :used and stock.is_past_use_by(tx.now) {
    fail calls.invalid("{label(number)} is overdue, so its pieces can only be scrapped.")
  }

  entry = PieceEntry { exception: number, fate, count, note, stamp: Stamp(tx) }
  db.entries.insert(db.entries.size() + 1, entry)
  add_to_tally(edit db, number, fate, count)
}

// This needs no Seen, since an entry never changes, and is voided only once.
export mutation void(user: User, edit db: State, edit tx: Tx, id: Int, reason: Reason) {
  claim succeeds
    == ((old db).entries.row(id) is some(saved)
      and saved.voided is none
      and (old db).exceptions.row(saved.exception)?.progress is some(:open(_))
      and (user.role == Role.reviewer.rank
        or (user.role == Role.production.rank and saved.stamp.user_id == user.id)))
  claim if succeeds {
    db.entries.row(id)?.voided?.reason == reason and figures.rest_on_same_rows(old db, db)
  }

  entry = access.piece_entry_to_void(db, user, id)
  db.entries.put(id, PieceEntry { ..entry, voided: Voiding { stamp: Stamp(tx), reason } })
  add_to_tally(edit db, entry.exception, entry.fate, -entry.count)
}

fn add_to_tally(edit db: State, number: Int, fate: Fate, count: Int) {
  var tally = db.tallies.get(number) else Tally {}
  match fate {
    :used => tally.used += count
    :scrapped => tally.scrapped += count
  }

  db.tallies.put(number, tally)
}

// The open exceptions that are used up or overdue, by number. A page asks for a query that takes
// `now` every two seconds, so this is kept apart from the costly ones that list the exceptions.
export query marks(user: User, db: State, now: Now) -> Map<Int, Mark> {
  var marked = Map<Int, Mark>()
  for number in access.exceptions_that_are(db, user, :open) {
    if stocks.of_open(db, number).mark(now) is some(mark) { marked[number] = mark }
  }

  marked
}

pub data ListedVoiding { who: Text, at: Moment, reason: Text }

pub data ListedEntry {
  key id: Int,
  fate: Fate,
  count: Int,
  note: Text,
  who: Text,
  at: Moment,
  voided: ListedVoiding?,
  may_void: Bool,
}

pub ListedEntry is fields.Fields

// One page of an exception's entries, newest first.
export query entries(user: User, db: State, number: Int, query: Query) -> ServerPage<ListedEntry> {
  status = access.exception(db, user, number).status()
  ServerPage { rows, total, .. } = query.page_of(access.piece_entries_under(db, user, number))
  ServerPage { rows: rows.map(id => listed(db, user, id, status)), total, query }
}

fn listed(db: State, user: User, id: Int, status: Status) -> ListedEntry {
  entry = access.piece_entry(db, user, id)
  ListedEntry {
    id,
    fate: entry.fate,
    count: entry.count,
    note: entry.note,
    who: account.name_of(db, entry.stamp.user_id),
    at: entry.stamp.at,
    voided: entry.voided.map(it => ListedVoiding {
      who: account.name_of(db, it.stamp.user_id),
      at: it.stamp.at,
      reason: it.reason,
    }),
    may_void: access.may_void(user, entry, status),
  }
}

// Counting an open exception's pieces down, as production takes them from the batch.
import calls
import server/backend { Tx, User }
import ../share/status { label, pieces_text }
import ./access
import ./drawings { Note, Stamp }
import ./register { Fate, PieceEntry, Quantity, Tally }
import ./state { State }
import ./stocks

export mutation record(
  user: User,
  edit db: State,
  edit tx: Tx,
  number: Int,
  fate: Fate,
  count: Quantity,
  note: Note,
) {
  _ = access.exception_to(db, user, number, :record)
  stock = stocks.of_open(db, number)
  if count > stock.left() {
    fail calls.invalid("{label(number)} has {pieces_text(stock.left())} left.", field: "count")
  }

  if fate is :used and stock.is_past_use_by(tx.now) {
    fail calls.invalid("{label(number)} is overdue, so its pieces can only be scrapped.")
  }

  entry = PieceEntry { exception: number, fate, count, note, stamp: Stamp(tx) }
  db.entries.insert(db.entries.size() + 1, entry)
  add_to_tally(edit db, number, fate, count)
}

fn add_to_tally(edit db: State, number: Int, fate: Fate, count: Int) {
  var tally = db.tallies.get(number) else Tally {}
  match fate {
    :used => tally.used += count
    :scrapped => tally.scrapped += count
  }

  db.tallies.put(number, tally)
}

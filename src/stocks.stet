// Works out an exception's pieces from the saved rows.
import ../share/stock { Stock }
import ./register { Tally }
import ./state { State }

// Returns none if it was never granted, or was closed before pieces were counted.
pub fn of(db: State, number: Int) -> Stock? {
  // The row is large, so it isn't copied.
  terms = try try db.exceptions.read(number, exception => exception.terms())
  tally = db.tallies.get(number) else Tally {}
  last_move = db.moves.get((number, db.moves.count_under(number)))
  use_by = if last_move is some(move) { some(move.use_by) } else { terms.use_by }
  Stock { granted: terms.pieces, used: tally.used, scrapped: tally.scrapped, use_by }
}

pub fn of_open(db: State, number: Int) -> Stock {
  of(db, number) else panic("an open exception has been granted")
}

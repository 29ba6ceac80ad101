// Works out an exception's pieces from the saved rows.
import ../share/stock { Stock }
import ./ledger
import ./register { Tally }
import ./stacks { OffSize }
import ./state { State }

// Returns none if it was never granted, or was closed before pieces were counted.
pub fn of(db: State, number: Int) -> Stock? {
  claim if ledger.is_sound(db) and result is some(stock) {
    stock.granted == ledger.granted(db, number)
      and stock.used == ledger.taken(db, number, :used)
      and stock.scrapped == ledger.taken(db, number, :scrapped)
  }

  // The rule on use-by times and its mutation both call this, so only this claim would notice a
  // wrong time. State.rules has each move come last.
  claim if db.exceptions.row(number)?.progress is some(:open(ruling)) {
    result is some(stock) and match db.moves.row((number, db.moves.count_in(:under(number)))) {
      some(latest) => stock.use_by == latest.use_by
      none => stock.use_by == ruling.terms?.use_by
    }
  }

  // The row is large, so it isn't copied.
  terms = try try db.exceptions.read(number, exception => exception.terms())
  tally = db.tallies.get(number) else Tally {}
  last_move = db.moves.get((number, db.moves.count_under(number)))
  use_by = if last_move is some(move) { some(move.use_by) } else { terms.use_by }
  Stock { granted: terms.pieces, used: tally.used, scrapped: tally.scrapped, use_by }
}

pub fn of_open(db: State, number: Int) -> Stock {
  of(db, number) else panic("an open exception has been granted")
}

// What would be open if every used-up exception were closed.
pub fn all_but_used_up(db: State, open: [OffSize]) -> List<OffSize> {
  open.filter(off => off.kind is :earlier_drawing or not of_open(db, off.number).is_used_up())
}

// The harm that counting is there to prevent: more pieces taken from a batch than were granted.
// This is worded from the entries and the grants alone, so it doesn't share a mistake in working
// out what's left. It's only used in proofs.
import ./register { Fate, PieceEntry }
import ./state { State }

spec fn pieces_in(entry: PieceEntry, number: Int, fate: Fate) -> Int {
  if entry.exception == number and entry.fate == fate and entry.voided is none {
    entry.count
  } else {
    0
  }
}

pub spec fn taken(db: State, number: Int, fate: Fate) -> Int {
  db.entries.sum(entry => pieces_in(entry, number, fate))
}

pub spec fn granted(db: State, number: Int) -> Int {
  exception = db.exceptions.row(number) else return 0
  match exception.progress {
    :open(ruling) | :closed(ruling, _) => ruling.terms?.pieces else exception.request.quantity
    :waiting | :refused(_) | :withdrawn(_) => 0
  }
}

pub spec fn left(db: State, number: Int) -> Int {
  granted(db, number) - taken(db, number, :used) - taken(db, number, :scrapped)
}

// No exception is overdrawn, and its tally, which is what people are shown, is true.
pub spec fn is_sound(db: State) -> Bool {
  every number: Int {
    left(db, number) >= 0
      and (db.tallies.row(number)?.used else 0) == taken(db, number, :used)
      and (db.tallies.row(number)?.scrapped else 0) == taken(db, number, :scrapped)
  }
}

// State.rules has every change keep this true.
pub proof fn is_sound_on_a_new_server() { claim is_sound(State {}) }

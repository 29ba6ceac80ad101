// The harm that the board is there to prevent: a wiper that's built from approved pieces, and has a
// gap outside its limits. This is worded from the rows alone, without worst cases or indexes, so it
// doesn't share their mistakes. It's only used in proofs.
import ../share/sizes { Mm, Span }
import ../share/worst_case { Sign, built_gap }
import ./drawings { Gap, Link }
import ./state { State }

pub spec fn is_within_drawing(db: State, part_id: Str, piece: Mm) -> Bool {
  db.parts.row(part_id) is some(part) and part.drawing.smallest <= piece <= part.drawing.largest
}

pub spec fn is_under_open_exception(db: State, part_id: Str, piece: Mm) -> Bool {
  any number: Int {
    db.exceptions.row(number) is some(exception)
      and exception.progress is :open(_)
      and exception.request.part_id == part_id
      and exception.request.measured == piece
  }
}

pub spec fn is_within_open_earlier_drawing(db: State, part_id: Str, piece: Mm) -> Bool {
  any number: Int {
    db.earlier.row(number) is some(earlier)
      and earlier.closed is none
      and earlier.part_id == part_id
      and earlier.part.smallest <= piece <= earlier.part.largest
  }
}

pub spec fn may_use(db: State, part_id: Str, piece: Mm) -> Bool {
  is_within_drawing(db, part_id, piece)
    or is_under_open_exception(db, part_id, piece)
    or is_within_open_earlier_drawing(db, part_id, piece)
}

// Whether the line may build this chain from pieces of these sizes.
pub spec fn may_build(db: State, chain: [Link], pieces: [Mm]) -> Bool {
  pieces.size == chain.size
    and every i in 0..chain.size { may_use(db, chain[i].part_id, pieces[i]) }
}

// The gap that those pieces make, in micrometers.
pub spec fn gap_of(chain: [Link], pieces: [Mm]) -> Int {
  built_gap(chain.map(link => link.sign), pieces)
}

// No wiper that the line may build has a gap outside `span`, and there's one at each end of it.
pub spec fn is_worst_case(db: State, chain: [Link], span: Span) -> Bool {
  (every pieces: List<Mm> {
    if may_build(db, chain, pieces) { span.low.units <= gap_of(chain, pieces) <= span.high.units }
  })
    and can_make(db, chain, span.low)
    and can_make(db, chain, span.high)
}

pub spec fn can_make(db: State, chain: [Link], gap: Mm) -> Bool {
  any pieces: List<Mm> {
    may_build(db, chain, pieces) and gap_of(chain, pieces) == gap.units
  }
}

pub spec fn always_fits(db: State, gap: Gap) -> Bool {
  every pieces: List<Mm> {
    if may_build(db, gap.chain, pieces) { gap.limits.allow(gap_of(gap.chain, pieces)) }
  }
}

pub spec fn is_in_chain(chain: [Link], part_id: Str) -> Bool {
  any link in chain { link.part_id == part_id }
}

// Nothing could be built from a chain that had lost a part, so it would seem always to fit.
pub spec fn has_parts(db: State, chain: [Link]) -> Bool {
  every link in chain { db.parts.row(link.part_id) is not none }
}

pub spec fn holds(db: State, gap: Gap) -> Bool { has_parts(db, gap.chain) and always_fits(db, gap) }

pub spec fn every_gap_holds(db: State) -> Bool {
  every id: Text {
    if db.gaps.row(id) is some(gap) { holds(db, gap.drawing) }
  }
}

pub spec fn is_in_a_gap(db: State, part_id: Str) -> Bool {
  any id: Text {
    db.gaps.row(id) is some(gap) and is_in_chain(gap.drawing.chain, part_id)
  }
}

pub spec fn has_been_in_a_gap(db: State, part_id: Str) -> Bool {
  is_in_a_gap(db, part_id) or any number: Int {
    db.history.row(number)?.change is some(:gap(some(was), _))
      and any link in was.chain { link.part_id == part_id }
  }
}

// So the function above covers every part that was in a gap at any time since there was a history.
pub spec fn remembers_parts_in_gaps(before: State, after: State) -> Bool {
  every part_id: Text {
    if has_been_in_a_gap(before, part_id) { has_been_in_a_gap(after, part_id) }
  }
}

// A gap could be made to hold just by forgetting pieces. But no change takes the ones that were
// made to a drawing off the line, so they have to count after it too. A part that has left all of
// its gaps may be deleted.
pub spec fn drawn_pieces_still_count(before: State, after: State) -> Bool {
  every part_id: Text {
    every piece: Mm {
      if has_been_in_a_gap(before, part_id)
          and (is_in_a_gap(before, part_id) or after.parts.row(part_id) is not none)
          and is_within_drawing(before, part_id, piece) {
        may_use(after, part_id, piece)
      }
    }
  }
}

// Whether a chain that has changed has this part at least as many times, with each sign.
pub spec fn keeps_part(was: [Link], now: [Link], part_id: Str) -> Bool {
  every sign: Sign {
    was.count(link => link.part_id == part_id and link.sign == sign)
      <= now.count(link => link.part_id == part_id and link.sign == sign)
  }
}

// Nor does a change to a gap take an exception's pieces off the line. So while it's open, each gap
// that has its part goes on counting them.
pub spec fn open_exceptions_still_count(before: State, after: State) -> Bool {
  every number: Int {
    every id: Text {
      if after.exceptions.row(number) is some(exception)
          and exception.progress is :open(_)
          and before.gaps.row(id) is some(was)
          and is_in_chain(was.drawing.chain, exception.request.part_id) {
        after.gaps.row(id) is some(now)
          and keeps_part(was.drawing.chain, now.drawing.chain, exception.request.part_id)
      }
    }
  }
}

// State.rules has every change keep this true.
pub proof fn holds_on_a_new_server() { claim every_gap_holds(State {}) }

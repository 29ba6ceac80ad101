// What the line could build if just the `counted` exceptions and earlier drawings were open. A
// request is judged before it's granted, so its figures can't be worded from the rows alone, as
// safety.stet's are. Like that file, this adds up no worst cases and reads no index, and it's only
// used in proofs.
import ../share/sizes { Mm, Span }
import ../share/status { Status }
import ./drawings { Gap, Link }
import ./register { EarlierDrawing, Exception }
import ./safety { gap_of, is_within_drawing }
import ./stacks { OffSize }
import ./state { State }

pub spec fn is_within_counted(counted: [OffSize], part_id: Str, piece: Mm) -> Bool {
  any off in counted {
    off.part_id == part_id and off.sizes.low <= piece <= off.sizes.high
  }
}

pub spec fn may_use(db: State, counted: [OffSize], part_id: Str, piece: Mm) -> Bool {
  is_within_drawing(db, part_id, piece) or is_within_counted(counted, part_id, piece)
}

pub spec fn may_build(db: State, counted: [OffSize], chain: [Link], pieces: [Mm]) -> Bool {
  pieces.size == chain.size
    and every i in 0..chain.size { may_use(db, counted, chain[i].part_id, pieces[i]) }
}

pub spec fn is_worst_case(db: State, counted: [OffSize], chain: [Link], span: Span) -> Bool {
  stays_within(db, counted, chain, span)
    and can_make(db, counted, chain, span.low)
    and can_make(db, counted, chain, span.high)
}

pub spec fn stays_within(db: State, counted: [OffSize], chain: [Link], span: Span) -> Bool {
  every pieces: List<Mm> {
    if may_build(db, counted, chain, pieces) {
      span.low.units <= gap_of(chain, pieces) <= span.high.units
    }
  }
}

pub spec fn can_make(db: State, counted: [OffSize], chain: [Link], gap: Mm) -> Bool {
  any pieces: List<Mm> {
    may_build(db, counted, chain, pieces) and gap_of(chain, pieces) == gap.units
  }
}

pub spec fn always_fits(db: State, counted: [OffSize], gap: Gap) -> Bool {
  every pieces: List<Mm> {
    if may_build(db, counted, gap.chain, pieces) { gap.limits.allow(gap_of(gap.chain, pieces)) }
  }
}

// ## When the list is what's saved

pub spec fn as_asked(number: Int, exception: Exception) -> OffSize {
  as_typed(number, exception.request.part_id, exception.request.measured)
}

pub spec fn as_typed(number: Int, part_id: Str, measured: Mm) -> OffSize {
  OffSize { kind: :exception, number, part_id, sizes: Span { low: measured, high: measured } }
}

pub spec fn as_drawn_before(number: Int, earlier: EarlierDrawing) -> OffSize {
  sizes = Span { low: earlier.part.smallest, high: earlier.part.largest }
  OffSize { kind: :earlier_drawing, number, part_id: earlier.part_id, sizes }
}

pub spec fn is_on_record(db: State, off: OffSize, status: Status) -> Bool {
  match off.kind {
    :exception => db.exceptions.row(off.number) is some(exception)
      and exception.status() == status
      and off == as_asked(off.number, exception)
    :earlier_drawing => db.earlier.row(off.number) is some(earlier)
      and earlier.status() == status
      and off == as_drawn_before(off.number, earlier)
  }
}

// Whether `listed` has every exception and earlier drawing with this status, and nothing else.
pub spec fn lists_just(db: State, status: Status, listed: [OffSize]) -> Bool {
  (every off in listed { is_on_record(db, off, status) })
    and (every number: Int {
      if db.exceptions.row(number) is some(exception) and exception.status() == status {
        listed.has(as_asked(number, exception))
      }
    })
    and every number: Int {
      if db.earlier.row(number) is some(earlier) and earlier.status() == status {
        listed.has(as_drawn_before(number, earlier))
      }
    }
}

// With all that's open counted, this file and safety.stet allow the same wipers.
pub proof fn agrees_with_rows(db: State, open: [OffSize], chain: [Link]) {
  require lists_just(db, :open, open)
  claim every pieces: List<Mm> {
    may_build(db, open, chain, pieces) == safety.may_build(db, chain, pieces)
  }
}

// What it means for the figures that a reviewer sees to be true, in terms of the wipers that could
// be built. It's only used in proofs.
import ../share/effect { Effect }
import ./drawings { Gap }
import ./safety { is_in_chain }
import ./stacks { Kind, OffSize }
import ./state { State }
import ./what_if { always_fits, as_asked, is_worst_case, lists_just }

// Whether each request that a change has decided now holds the figures that were true at its turn.
pub spec fn decisions_are_true(before: State, after: State) -> Bool {
  every number: Int {
    if before.exceptions.row(number) is some(exception)
        and exception.progress is :waiting
        and after.exceptions.row(number)?.progress is some(:open(ruling) | :refused(ruling)) {
      any counted: List<OffSize> {
        (every off: OffSize {
          counted.has(off) == is_open_at_turn(before, after, number, off)
        }) and are_true(before, as_asked(number, exception), counted, ruling.effects)
      }
    }
  }
}

// Whether this was open before the change, or is an older request that the same change grants.
pub spec fn is_open_at_turn(before: State, after: State, number: Int, off: OffSize) -> Bool {
  what_if.is_on_record(before, off, :open)
    or (what_if.is_on_record(before, off, :waiting)
      and off.number < number
      and after.exceptions.row(off.number)?.progress is some(:open(_)))
}

// Whether `shown` is what this exception does now, beside just those that are open.
pub spec fn are_current(db: State, number: Int, shown: [Effect]) -> Bool {
  db.exceptions.row(number) is some(exception) and any open: List<OffSize> {
    lists_just(db, :open, open) and are_true(db, as_asked(number, exception), open, shown)
  }
}

// Whether `shown` has every gap that this part is in, and no other, each with its true figures.
pub spec fn are_true(db: State, off: OffSize, open: [OffSize], shown: [Effect]) -> Bool {
  (every id: Text {
    if db.gaps.row(id) is some(gap) and is_in_chain(gap.drawing.chain, off.part_id) {
      any effect in shown { effect.gap_id == id }
    }
  })
    and every effect in shown {
      db.gaps.row(effect.gap_id) is some(gap)
        and is_in_chain(gap.drawing.chain, off.part_id)
        and is_true(db, gap.drawing, off, all_but(off, open), effect)
    }
}

pub spec fn have_each_gap_once(shown: [Effect]) -> Bool {
  every j in 0..shown.size {
    every i in 0..j { shown[i].gap_id != shown[j].gap_id }
  }
}

pub spec fn all_but(off: OffSize, open: [OffSize]) -> List<OffSize> {
  open.filter(other => (other.kind, other.number) != (off.kind, off.number))
}

pub spec fn is_true(db: State, gap: Gap, off: OffSize, others: [OffSize], effect: Effect) -> Bool {
  effect.gap_name == gap.name
    and effect.limits == gap.limits
    and is_worst_case(db, [], gap.chain, effect.drawn)
    and is_worst_case(db, others, gap.chain, effect.without)
    and is_worst_case(db, others + [off], gap.chain, effect.with_it)
    and effect.fits_alone == always_fits(db, [off], gap)
    and numbers_just(effect.others, :exception, others, gap)
    and numbers_just(effect.earlier, :earlier_drawing, others, gap)
}

// Whether these are the numbers of just those of this kind that are for the gap's parts.
spec fn numbers_just(numbers: [Int], kind: Kind, counted: [OffSize], gap: Gap) -> Bool {
  every number: Int {
    numbers.has(number) == any off in counted {
      off.kind == kind and off.number == number and is_in_chain(gap.chain, off.part_id)
    }
  }
}

// Whether every gap that this part is in would hold, with this exception beside the open ones.
pub spec fn would_fit(db: State, off: OffSize, open: [OffSize]) -> Bool {
  every id: Text {
    if db.gaps.row(id) is some(gap) and is_in_chain(gap.drawing.chain, off.part_id) {
      always_fits(db, all_but(off, open) + [off], gap.drawing)
    }
  }
}

pub spec fn show_a_fit(shown: [Effect]) -> Bool {
  every effect in shown { effect.is_within_limits() }
}

pub proof fn verdict_is_right(db: State, off: OffSize, open: [OffSize], shown: [Effect]) {
  require are_true(db, off, open, shown)
  claim show_a_fit(shown) == would_fit(db, off, open)
}

// Whether a change has left alone all that any worst case or any request's figures are made from.
pub spec fn rest_on_same_rows(before: State, after: State) -> Bool {
  identical(after.parts, before.parts)
    and identical(after.gaps, before.gaps)
    and identical(after.earlier, before.earlier)
    and identical(after.exceptions, before.exceptions)
}

// Whether this waiting request is now open, and nothing else that a worst case rests on has
// changed.
spec fn opens_only(before: State, after: State, number: Int) -> Bool {
  identical(after.parts, before.parts)
    and identical(after.gaps, before.gaps)
    and identical(after.earlier, before.earlier)
    and after.exceptions.differs_only_at(before.exceptions, number)
    and before.exceptions.row(number) is some(was)
    and after.exceptions.row(number) is some(now)
    and was.progress is :waiting
    and now.progress is :open(_)
    and now.request == was.request
}

// The verdict only looks at the gaps that the part is in, but a grant is checked against them all.
// The two always agree.
pub proof fn verdict_foretells_the_check(
  before: State,
  after: State,
  number: Int,
  shown: [Effect],
) {
  require safety.every_gap_holds(before), are_current(before, number, shown)
  require opens_only(before, after, number)
  claim safety.every_gap_holds(after) == show_a_fit(shown)

  if before.exceptions.row(number) is some(exception) {
    off = as_asked(number, exception)
    prove every open: List<OffSize> {
      if lists_just(before, :open, open) and are_true(before, off, open, shown) {
        safety.every_gap_holds(after) == show_a_fit(shown)
      }
    } by {
      verdict_is_right(before, off, open, shown)
      a_fit_holds_once_granted(before, after, off, open)
    }
  }
}

proof fn a_fit_holds_once_granted(before: State, after: State, off: OffSize, open: [OffSize]) {
  require safety.every_gap_holds(before), lists_just(before, :open, open)
  require what_if.is_on_record(before, off, :waiting), opens_only(before, after, off.number)
  claim safety.every_gap_holds(after) == would_fit(before, off, open)

  together = all_but(off, open) + [off]

  // What the figures supposed is just what the grant saves.
  prove lists_just(after, :open, together)
  prove every gap: Gap {
    safety.always_fits(after, gap) == always_fits(before, together, gap)
  } by {
    what_if.agrees_with_rows(after, together, gap.chain)
  }

  // A gap that doesn't have the part is built from the same pieces as before.
  prove every gap: Gap {
    if not is_in_chain(gap.chain, off.part_id) and safety.always_fits(before, gap) {
      safety.always_fits(after, gap)
    }
  }
}

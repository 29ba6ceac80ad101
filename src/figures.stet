// What it means for the figures that a reviewer sees to be true, in terms of the wipers that could
// be built. It's only used in proofs.
import ../share/effect { Effect }
import ./drawings { Gap }
import ./safety { is_in_chain }
import ./stacks { OffSize }
import ./state { State }
import ./what_if { always_fits, as_asked, is_worst_case, lists_just }

// Whether `shown` is what this exception does now, beside just those that are open.
pub spec fn are_current(db: State, number: Int, shown: [Effect]) -> Bool {
  db.exceptions.row(number) is some(exception) and any open: List<OffSize> {
    lists_just(db, :open, open) and are_true(db, as_asked(number, exception), open, shown)
  }
}

// Whether `shown` has every gap that this part is in, and no other, each with its true figures.
pub spec fn are_true(db: State, off: OffSize, open: [OffSize], shown: [Effect]) -> Bool {
  (every id: Text {
    if db.gaps.row(id) is some(gap) and is_in_chain(gap.drawing.chain, off.part_id) {
      any effect in shown { effect.gap_id == id }
    }
  })
    and every effect in shown {
      db.gaps.row(effect.gap_id) is some(gap)
        and is_in_chain(gap.drawing.chain, off.part_id)
        and is_true(db, gap.drawing, off, all_but(off, open), effect)
    }
}

pub spec fn all_but(off: OffSize, open: [OffSize]) -> List<OffSize> {
  open.filter(other => other.number != off.number)
}

pub spec fn is_true(db: State, gap: Gap, off: OffSize, others: [OffSize], effect: Effect) -> Bool {
  effect.gap_name == gap.name
    and effect.limits == gap.limits
    and is_worst_case(db, [], gap.chain, effect.drawn)
    and is_worst_case(db, others, gap.chain, effect.without)
    and is_worst_case(db, others + [off], gap.chain, effect.with_it)
    and effect.fits_alone == always_fits(db, [off], gap)
    and every number: Int {
      effect.others.has(number) == any other in others {
        other.number == number and is_in_chain(gap.chain, other.part_id)
      }
    }
}

// Whether every gap that this part is in would hold, with this exception beside the open ones.
pub spec fn would_fit(db: State, off: OffSize, open: [OffSize]) -> Bool {
  every id: Text {
    if db.gaps.row(id) is some(gap) and is_in_chain(gap.drawing.chain, off.part_id) {
      always_fits(db, all_but(off, open) + [off], gap.drawing)
    }
  }
}

pub spec fn show_a_fit(shown: [Effect]) -> Bool {
  every effect in shown { effect.is_within_limits() }
}

pub proof fn verdict_is_right(db: State, off: OffSize, open: [OffSize], shown: [Effect]) {
  require are_true(db, off, open, shown)
  claim show_a_fit(shown) == would_fit(db, off, open)
}

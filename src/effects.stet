// Works out what an exception does to the gaps that its part is in.
import ../share/effect { Effect }
import ./drawings { Gap }
import ./figures { would_fit }
import ./stacks { OffSize }
import ./state { State }
import ./what_if

// The tightest gap comes first. `open` may have this exception in it or not.
pub fn of(db: State, off: OffSize, open: [OffSize]) -> List<Effect> {
  claim figures.are_true(db, off, open, result)
  claim every j in 0..result.size {
    every i in 0..j { result[i].gap_id != result[j].gap_id }
  }

  others = open.filter(other => other.number != off.number)
  together = others + [off]
  gaps = db.gaps.all_with_key(it => it.part, off.part_id).to_list()
  effects = gaps.map(((id, gap)) => on_gap(db, id, gap.drawing, off, others, together))
  effects.sorted_by(effect => effect.spare())
}

fn on_gap(
  db: State,
  id: Str,
  gap: Gap,
  off: OffSize,
  others: [OffSize],
  together: [OffSize],
) -> Effect {
  proved require together == others + [off]
  claim result.gap_id == id and figures.is_true(db, gap, off, others, result)

  Effect {
    gap_id: id,
    gap_name: gap.name,
    limits: gap.limits,
    drawn: stacks.worst(db, gap.chain, []),
    without: stacks.worst(db, gap.chain, others),
    with_it: stacks.worst(db, gap.chain, together),
    others: stacks.involved(gap.chain, others),
    fits_alone: gap.limits.admit(stacks.worst(db, gap.chain, [off])),
  }
}

fn fits(db: State, off: OffSize, open: [OffSize]) -> Bool {
  claim result == would_fit(db, off, open)

  of(db, off, open).all(it => it.fits())
}

// The numbers of the waiting requests that fit now, but wouldn't once this one was granted.
pub fn shut_out_by(db: State, off: OffSize, open: [OffSize]) -> List<Int> {
  claim every number: Int {
    result.has(number)
      == (would_fit(db, off, open) and any rival: OffSize {
        rival.number == number
          and what_if.is_on_record(db, rival, :waiting)
          and would_fit(db, rival, open)
          and not would_fit(db, rival, open + [off])
      })
  }

  if not fits(db, off, open) { return [] }
  granted = open + [off]
  rivals = stacks.off_sizes(db, :waiting)
    .filter(rival => not fits(db, rival, granted) and fits(db, rival, open))
  rivals.map(rival => rival.number)
}

// Works out what an exception does to the gaps that its part is in.
import ../share/effect { Effect }
import ./stacks { OffSize }
import ./state { State }

// The tightest gap comes first. `open` may have this exception in it or not.
pub fn of(db: State, off: OffSize, open: [OffSize]) -> List<Effect> {
  others = open.filter(other => other.number != off.number)
  together = others + [off]
  effects = db.gaps.all_with_key(it => it.part, off.part_id).map(row => {
    gap = row.value().drawing
    Effect {
      gap_id: row.key(),
      gap_name: gap.name,
      limits: gap.limits,
      drawn: stacks.worst(db, gap.chain, []),
      without: stacks.worst(db, gap.chain, others),
      with_it: stacks.worst(db, gap.chain, together),
      others: stacks.involved(gap.chain, others),
      fits_alone: gap.limits.admit(stacks.worst(db, gap.chain, [off])),
    }
  })

  effects.sorted_by(effect => effect.spare())
}

fn fits(db: State, off: OffSize, open: [OffSize]) -> Bool { of(db, off, open).all(it => it.fits()) }

// The numbers of the waiting requests that fit now, but wouldn't once this one was granted.
pub fn shut_out_by(db: State, off: OffSize, open: [OffSize]) -> List<Int> {
  if not fits(db, off, open) { return [] }
  granted = open + [off]
  rivals = stacks.off_sizes(db, :waiting)
    .filter(rival => not fits(db, rival, granted) and fits(db, rival, open))
  rivals.map(rival => rival.number)
}

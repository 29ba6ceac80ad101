// Works out what an exception does to the gaps that its part is in.
import ../share/earlier { EarlierRange }
import ../share/effect { Effect }
import ./drawings { Gap }
import ./figures { would_fit }
import ./stacks { OffSize }
import ./state { State }
import ./stocks
import ./trials { Trial }
import ./what_if

// The tightest gap comes first. `open` may have this exception in it or not.
pub fn of(db: State, off: OffSize, open: [OffSize]) -> List<Effect> {
  claim figures.are_true(db, off, open, result)
  claim figures.have_each_gap_once(result)

  others = open.filter(other => not other.is_same_as(off))
  together = others + [off]
  gaps = db.gaps.all_with_key(it => it.part, off.part_id).to_list()
  effects = gaps.map(((id, gap)) => on_gap(db, id, gap.drawing, off, others, together))
  effects.sorted_by(effect => effect.spare())
}

fn on_gap(
  db: State,
  id: Str,
  gap: Gap,
  off: OffSize,
  others: [OffSize],
  together: [OffSize],
) -> Effect {
  proved require together == others + [off]
  claim result.gap_id == id and figures.is_true(db, gap, off, others, result)

  Effect {
    gap_id: id,
    gap_name: gap.name,
    limits: gap.limits,
    drawn: stacks.worst(db, gap.chain, []),
    without: stacks.worst(db, gap.chain, others),
    with_it: stacks.worst(db, gap.chain, together),
    others: stacks.involved(gap.chain, others, :exception),
    fits_alone: gap.limits.admit(stacks.worst(db, gap.chain, [off])),
    earlier: stacks.involved(gap.chain, others, :earlier_drawing),
  }
}

// Each earlier drawing that these figures count, once. The figures only have their numbers, since a
// decision sends back and keeps those of every gap.
pub fn earlier_counted_in(db: State, effects: [Effect]) -> List<EarlierRange> {
  numbers = Set.of(effects.flat_map(effect => copy effect.earlier)).into_list()
  numbers.sorted().map(number => stacks.earlier_range(db, number))
}

// The used-up exceptions in the gaps that this waiting request fails, if it would fit with every
// used-up one closed. `shown` is what it does beside those that are `open`.
pub fn used_up_in_way(db: State, off: OffSize, open: [OffSize], shown: [Effect]) -> List<Int> {
  proved require what_if.lists_just(db, :open, open), what_if.is_on_record(db, off, :waiting)

  failing = shown.filter(effect => not effect.fits())
  in_way = Set.of(failing.flat_map(effect => copy effect.others)).into_list()
  used_up = in_way.filter(number => stocks.of_open(db, number).is_used_up())
  if used_up.is_empty() or not Trial(db, stocks.all_but_used_up(db, open)).fits(off) { return [] }
  used_up.sorted()
}

// The numbers of the waiting requests that fit now, but wouldn't once this one was granted.
pub fn shut_out_by(db: State, off: OffSize, open: [OffSize]) -> List<Int> {
  proved require what_if.lists_just(db, :open, open), what_if.is_on_record(db, off, :waiting)
  claim every number: Int {
    result.has(number)
      == (would_fit(db, off, open) and any rival: OffSize {
        rival.number == number
          and what_if.is_on_record(db, rival, :waiting)
          and would_fit(db, rival, open)
          and not would_fit(db, rival, open + [off])
      })
  }

  now = Trial(db, open)
  if not now.fits(off) { return [] }
  once_granted = Trial(db, open + [off])
  rivals = stacks.off_sizes(db, :waiting).filter(rival => rival.number != off.number)

  // Granting a request doesn't shut out that same one.
  prove figures.all_but(off, open + [off]) == figures.all_but(off, open)
  prove every rival: OffSize {
    rivals.has(rival) == (what_if.is_on_record(db, rival, :waiting) and rival != off)
  }

  losing_room(rivals, now, once_granted)
}

// The numbers of the rivals that fit in the first trial, but not in the second.
pub fn losing_room(rivals: [OffSize], before: Trial, after: Trial) -> List<Int> {
  proved require every rival in rivals { before.leaves_out(rival) and after.leaves_out(rival) }
  claim every number: Int {
    result.has(number) == any rival: OffSize {
      rival.number == number
        and rivals.has(rival)
        and would_fit(before.db, rival, before.open)
        and not would_fit(after.db, rival, after.open)
    }
  }

  losers = rivals.filter(rival => not after.fits(rival) and before.fits(rival))

  // These steps go from the rivals to their numbers, and back.
  prove every rival: OffSize {
    losers.has(rival)
      == (rivals.has(rival)
        and would_fit(before.db, rival, before.open)
        and not would_fit(after.db, rival, after.open))
  }

  numbers = losers.map(rival => rival.number)
  prove every rival: OffSize {
    if losers.has(rival) { numbers.has(rival.number) }
  }

  prove every number in numbers {
    any rival: OffSize { rival.number == number and losers.has(rival) }
  }

  numbers
}

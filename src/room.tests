// Compares the worst cases, the verdicts and the room with a slow model, which builds every wiper
// that it can. The sizes are tiny, so that many land on a limit or just past it.
import ../share/sizes { Span }
import ../share/worst_case { Sign }
import ./drawings { Stamp, Stamped }
import ./effects
import ./factory
import ./register { Exception, Progress, Ruling }

type PartIndex = Int where 0 <= it <= 2
type Slack = Int where 0 <= it <= 7
type Measured = Int where 96 <= it <= 106
type Links = List<(Sign, PartIndex)> where 1 <= it.size <= 4

data ModelGap { links: Links, below: Slack, above: Slack? }
data Batch { part: PartIndex, micrometers: Measured }

type ModelGaps = List<ModelGap> where it.size <= 3
type Batches = List<Batch> where it.size <= 8

// Every size that the gap can have. Part n is drawn from 100 to 100 + n micrometers.
fn every_build(gap: ModelGap, batches: [Batch]) -> List<Int> {
  var totals: List<Int> = [0]
  for (sign, part) in gap.links {
    var pieces = List.filled_by(part + 1, extra => 100 + extra)
    for batch in batches {
      if batch.part == part { pieces.push(batch.micrometers) }
    }

    sums = totals.flat_map(total => pieces.map(piece => if sign is :adds {
      total + piece
    } else {
      total - piece
    }))

    totals = Set.of(sums).into_list()
  }

  totals.sorted()
}

fn ends(gap: ModelGap, batches: [Batch]) -> (Int, Int) {
  builds = every_build(gap, batches)
  (builds[0], builds[builds.size - 1])
}

fn always_fits(gap: ModelGap, batches: [Batch]) -> Bool {
  (low, high) = ends(gap, [])
  every_build(gap, batches)
    .all(size => size >= low - gap.below and size <= high + (gap.above else 999))
}

const stamp = Stamp { user_id: "eva", at: Moment.epoch() }

fn state_with(gaps: [ModelGap]) -> State {
  var db = State {}
  for n in 0..=2 {
    db.parts.put("{n}", Stamped {
      drawing: factory.part("{n}", "Part", 0.1, Mm.units(100 + n)),
      stamp,
    })
  }

  for i, gap in gaps {
    (low, high) = ends(gap, [])
    limits = Limits {
      least: Mm.units(low - gap.below),
      most: gap.above.map(slack => Limit(Mm.units(high + slack))),
    }

    links = gap.links.map(((sign, part)) => (sign, ["0", "1", "2"][part]))
    db.gaps.put("{i}", Stamped { drawing: factory.gap("{i}", limits, links), stamp })
  }

  db
}

fn in_micrometers(span: Span) -> (Int, Int) { (span.low.units, span.high.units) }

fn all_fit(gaps: [ModelGap], batches: [Batch]) -> Bool {
  gaps.all(gap => always_fits(gap, batches))
}

// Every batch is asked for, and then each in turn is granted if it fits, and refused if it doesn't.
test "figures, verdicts and room agree with building every wiper" (
  gaps: ModelGaps,
  batches: Batches,
) {
  var db = state_with(gaps), granted_numbers = List<Int>()
  for number, batch in batches {
    request = factory.request("{batch.part}", Mm.units(batch.micrometers))
    db.exceptions.put(number, Exception { request, part: factory.arm, requested: stamp })
  }

  for number, batch in batches {
    granted = granted_numbers.map(n => batches[n])
    size = Mm.units(batch.micrometers)
    off = OffSize.asked(number, "{batch.part}", size)
    open = stacks.off_sizes(db, :open)
    shown = effects.of(db, off, open)
    expect shown.size == gaps.count(gap => gap.links.any(link => link.1 == batch.part))
    for effect in shown {
      gap = gaps[effect.gap_id.to_int() else panic("a gap's id is its position")]
      expect in_micrometers(effect.drawn) == ends(gap, [])
      expect in_micrometers(effect.without) == ends(gap, granted)
      expect in_micrometers(effect.with_it) == ends(gap, granted + [batch])
      expect effect.fits_alone == always_fits(gap, [batch])
      expect effect.others
        == granted_numbers.filter(n => gap.links.any(link => link.1 == batches[n].part))
    }

    fits = all_fit(gaps, granted + [batch])
    expect shown.all(effect => effect.fits()) == fits
    room = for_part(db, off.part_id, open)
    expect (room.least <= size <= (room.most else 10_000)) == fits

    var shut_out = List<Int>()
    for later in number + 1..batches.size {
      with_rival = granted + [batches[later]]
      if fits and all_fit(gaps, with_rival) and not all_fit(gaps, with_rival + [batch]) {
        shut_out.push(later)
      }
    }

    expect effects.shut_out_by(db, off, open) == shut_out

    ruling = Ruling { stamp, note: "", effects: shown }
    _ = db.exceptions.update(number, row => { row.progress = :open(ruling) })
    expect (stacks.failing_gap(db) is none) == fits
    if fits {
      granted_numbers.push(number)
    } else {
      _ = db.exceptions.update(number, row => { row.progress = :refused(ruling) })
    }
  }
}

test "a margin that two pieces can't share evenly is rounded down" {
  db = state_with([ModelGap { links: [(:subtracts, 1), (:subtracts, 1)], below: 5, above: 3 }])
  expect for_part(db, "1", []) == Limits { least: 0.099, most: 0.103 }
}

// `squeeze` raises the lower limit and `pinch` lowers the upper one, so the drawings may fail too.
test "a refusal names the chain's exceptions just when closing them would mend the gap" (
  gap: ModelGap,
  batches: Batches,
  squeeze: Slack,
  pinch: Slack,
) {
  var db = state_with([gap]), in_chain = List<Int>()
  (low, high) = ends(gap, [])
  least = low - gap.below + squeeze
  most = max(least, high + (gap.above else 999) - pinch)
  limits = Limits { least: Mm.units(least), most: Limit(Mm.units(most)) }
  _ = db.gaps.update("0", row => { row.drawing.limits = limits })
  for number, batch in batches {
    request = factory.request("{batch.part}", Mm.units(batch.micrometers))
    progress: Progress = :open(Ruling { stamp, note: "", effects: [] })
    db.exceptions.put(number, Exception { request, part: factory.arm, requested: stamp, progress })
    if gap.links.any(link => link.1 == batch.part) { in_chain.push(number) }
  }

  stacks.check_gaps(db) catch refusal {
    named = List.filled_by(batches.size, n => n).filter(n => refusal.message.contains("EX-{n}"))
    expect named == if least <= low and high <= most { in_chain } else { [] }
  }
}

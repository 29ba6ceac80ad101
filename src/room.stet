// How far off-size a part could be, and still be granted an exception.
import ../share/sizes { Limit, Limits, Mm }
import ./drawings { Link }
import ./stacks { OffSize }
import ./state { State }

// The sizes of this part that would fit beside what's `open`.
pub fn for_part(db: State, part_id: Str, open: [OffSize]) -> Limits {
  in_use = stacks.term(db, Link { id: 0, part_id, sign: :adds }, open).sizes
  var may_shrink = List<Mm>(), may_grow = List<Mm>()
  for row in db.gaps.all_with_key(it => it.part, part_id) {
    gap = row.value().drawing
    worst = stacks.worst(db, gap.chain, open)
    adding = gap.chain.count(link => link.part_id == part_id and link.sign is :adds)
    subtracting = gap.chain.count(link => link.part_id == part_id and link.sign is :subtracts)

    share(edit may_shrink, worst.low - gap.limits.least, adding)
    share(edit may_grow, worst.low - gap.limits.least, subtracting)
    if gap.limits.most is some(most) {
      share(edit may_grow, most - worst.high, adding)
      share(edit may_shrink, most - worst.high, subtracting)
    }
  }

  Limits {
    least: if may_shrink.min() is some(room) { max(in_use.low - room, 0) } else { 0 },
    most: if may_grow.min() is some(room) { Limit.of(in_use.high + room) } else { none },
  }
}

// If a chain has several pieces of the part, they may all be off-size, so they share the margin.
fn share(edit allowances: List<Mm>, margin: Mm, pieces: Int) {
  if pieces > 0 { allowances.push(margin.div(pieces, :down)) }
}

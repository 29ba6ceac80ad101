// A chain's sum, line by line, so that people can check it.
import ../share/earlier { EarlierRange }
import ../share/sizes { Span }
import ../share/worst_case { Sign }
import ./drawings { Link, Part }
import ./stacks
import ./state { State }

// `effect` is what the part adds to the gap, with its `open` exceptions and `earlier` drawings.
pub data Line {
  key id: Int,
  part_id: Text,
  part: Part,
  sign: Sign,
  effect: Span,
  open: List<Int>,
  earlier: List<EarlierRange>,
}

pub data Sum { lines: List<Line>, drawn: Span, worst: Span }

pub fn sum(db: State, chain: [Link]) -> Sum {
  open = stacks.off_sizes(db, :open)
  lines = chain.map(link => Line {
    id: link.id,
    part_id: link.part_id,
    part: stacks.part_in(db, link),
    sign: link.sign,
    effect: stacks.term(db, link, open).effect(),
    open: stacks.involved([link], open, :exception),
    earlier: stacks.earlier_in(db, [link], open),
  })

  Sum { lines, drawn: stacks.worst(db, chain, []), worst: stacks.worst(db, chain, open) }
}

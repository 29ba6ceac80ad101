// Tries many requests against the gaps. Each chain's terms are worked out once, and a request then
// only widens those of its own part, so a long queue doesn't multiply the work.
import ../share/sizes { Mm }
import ../share/worst_case { Term }
import ./drawings { Gap, Link }
import ./figures { would_fit }
import ./safety { is_in_chain }
import ./stacks { OffSize }
import ./state { State }
import ./what_if

data Stack { gap: Gap, terms: List<Term> }

// Every gap, with what's `open` counted.
pub type Trial { pub readonly db: read State, pub readonly open: [OffSize], stacks: List<Stack> }
  claim every id: Text {
    if @db.gaps.row(id) is some(gap) {
      any stack in @stacks { stack.gap == gap.drawing }
    }
  }
  claim every stack in @stacks {
    stacks.are_terms_of(@db, @open, stack.gap.chain, stack.terms)
      and any id: Text { @db.gaps.row(id)?.drawing == stack.gap }
  }

pub fn Trial.new(db: State, open: [OffSize]) -> Trial {
  claim identical(result.db, db) and result.open == open

  gaps = db.gaps.all().values()
  Trial { db, open, stacks: gaps.map(gap => stack_of(db, gap.drawing, open)) }
}

fn stack_of(db: State, gap: Gap, open: [OffSize]) -> Stack {
  claim result.gap == gap and stacks.are_terms_of(db, open, gap.chain, result.terms)

  Stack { gap, terms: gap.chain.map(link => stacks.term(db, link, open)) }
}

pub spec fn Trial.leaves_out(self, off: OffSize) -> Bool {
  every other in @open { not other.is_same_as(off) }
}

// What the tightest gap would have to spare with this request too, or none if no gap has its part.
pub fn Trial.least_spare(self, off: OffSize) -> Mm? {
  proved require @leaves_out(off)
  claim ((result else 0) >= 0) == would_fit(@db, off, @open)

  var least: Mm? = none
  for done, stack in @stacks {
    invariant ((least else 0) >= 0) == every i in 0..done { @has_room(@stacks[i].gap, off) }

    if stack.gap.chain.all(link => link.part_id != off.part_id) { continue }
    spare = @spare_in(stack, off)
    least = min(spare, least else spare)
  }

  least
}

pub fn Trial.fits(self, off: OffSize) -> Bool {
  proved require @leaves_out(off)
  claim result == would_fit(@db, off, @open)

  (@least_spare(off) else 0) >= 0
}

spec fn Trial.has_room(self, gap: Gap, off: OffSize) -> Bool {
  if is_in_chain(gap.chain, off.part_id) { what_if.always_fits(@db, @open + [off], gap) }
}

fn Trial.spare_in(self, stack: Stack, off: OffSize) -> Mm {
  proved require stacks.are_terms_of(@db, @open, stack.gap.chain, stack.terms)
  claim (result >= 0) == what_if.always_fits(@db, @open + [off], stack.gap)

  chain = stack.gap.chain
  terms = List.filled_by(chain.size, i => widened(stack.terms[i], chain[i], off))
  worst = worst_case.add_up(terms)
  proof stacks.sum_is_worst_case(@db, @open + [off], chain, terms)
  stack.gap.limits.spare(worst)
}

fn widened(term: Term, link: Link, off: OffSize) -> Term {
  if link.part_id != off.part_id { return term }
  Term { ..term, sizes: worst_case.sizes_in_use(term.sizes, [off.sizes]) }
}

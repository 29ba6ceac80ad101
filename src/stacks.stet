// Works out the gaps' worst cases from the saved rows.
import calls
import ../share/earlier { EarlierRange }
import ../share/sizes { Mm, Span }
import ../share/status { Status, in_a_sentence, label }
import ../share/worst_case { Term }
import ./drawings { Gap, Link, Part }
import ./register { EarlierDrawing, Exception }
import ./safety
import ./state { State }
import ./what_if

// Each kind has its own numbers.
pub type Kind = exception | earlier_drawing

// The sizes that an exception or an earlier drawing lets onto the line. The functions here are told
// which of these to count, so that they can also say what would happen with one more or one fewer.
pub data OffSize { kind: Kind, number: Int, part_id: Text, sizes: Span }
  where sizes.low <= sizes.high

pub fn OffSize.new(number: Int, exception: Exception) -> OffSize {
  OffSize.asked(number, exception.request.part_id, exception.request.measured)
}

pub fn OffSize.asked(number: Int, part_id: Str, measured: Mm) -> OffSize {
  OffSize { kind: :exception, number, part_id, sizes: Span.only(measured) }
}

fn OffSize.left_by(number: Int, earlier: EarlierDrawing) -> OffSize {
  OffSize {
    kind: :earlier_drawing,
    number,
    part_id: earlier.part_id,
    sizes: earlier.part.allowed(),
  }
}

pub fn OffSize.is_same_as(self, other: OffSize) -> Bool {
  @kind == other.kind and @number == other.number
}

// The exceptions with this status, and then the earlier drawings.
pub fn off_sizes(db: State, status: Status) -> List<OffSize> {
  claim what_if.lists_just(db, status, result)

  // The rows are large, so they're read one at a time, and aren't copied.
  numbers = db.exceptions.all_with_key(it => it.status, status.name).keys()
  excepted = numbers.map(number => {
    db.exceptions.read(number, row => OffSize(number, row)) else panic("it was just listed")
  })

  earlier = db.earlier.all_with_key(it => it.status, status.name).to_list()
  excepted + earlier.map(((number, row)) => OffSize.left_by(number, row))
}

// Requests that are decided in one change take their turns, oldest first. So each is judged beside
// what was open before the change, and the older ones that it grants.
pub fn open_at_turn(before: State, after: State, number: Int) -> List<OffSize> {
  off_sizes(before, :open)
    + off_sizes(before, :waiting).filter(off => off.number < number and after.is_open(off.number))
}

pub fn part_in(db: State, link: Link) -> Part {
  db.parts.get(link.part_id)?.drawing else panic("a chain's parts exist")
}

// Whether this term has every piece that the line may use for the link, and ends at two of them.
pub spec fn is_term_of(db: State, counted: [OffSize], link: Link, term: Term) -> Bool {
  term.sign == link.sign
    and (every piece: Mm {
      if what_if.may_use(db, counted, link.part_id, piece) {
        term.sizes.low <= piece <= term.sizes.high
      }
    })
    and what_if.may_use(db, counted, link.part_id, term.sizes.low)
    and what_if.may_use(db, counted, link.part_id, term.sizes.high)
}

pub spec fn are_terms_of(db: State, counted: [OffSize], chain: [Link], terms: [Term]) -> Bool {
  terms.size == chain.size
    and every i in 0..chain.size { is_term_of(db, counted, chain[i], terms[i]) }
}

pub fn term(db: State, link: Link, counted: [OffSize]) -> Term {
  claim is_term_of(db, counted, link, result)

  also_counted = counted.filter(off => off.part_id == link.part_id).map(off => off.sizes)
  Term {
    sign: link.sign,
    sizes: worst_case.sizes_in_use(part_in(db, link).allowed(), also_counted),
  }
}

pub fn worst(db: State, chain: [Link], counted: [OffSize]) -> Span {
  claim what_if.is_worst_case(db, counted, chain, result)
  claim if what_if.lists_just(db, :open, counted) { safety.is_worst_case(db, chain, result) } by {
    what_if.agrees_with_rows(db, counted, chain)
  }

  terms = chain.map(link => term(db, link, counted))
  span = worst_case.add_up(terms)
  proof sum_is_worst_case(db, counted, chain, terms)
  span
}

pub proof fn sum_is_worst_case(db: State, counted: [OffSize], chain: [Link], terms: [Term]) {
  require are_terms_of(db, counted, chain, terms)
  claim what_if.is_worst_case(db, counted, chain, worst_case.add_up(terms))

  span = worst_case.add_up(terms)
  prove terms.map(it => it.sign) == chain.map(link => link.sign)
  prove every pieces: List<Mm> {
    if what_if.may_build(db, counted, chain, pieces) {
      span.low.units <= safety.gap_of(chain, pieces) <= span.high.units
    }
  } by {
    worst_case.no_build_is_worse(terms, pieces)
  }

  // These pieces make the two ends, and the line may use them.
  worst_case.both_ends_can_be_built(terms)
  prove what_if.may_build(db, counted, chain, worst_case.narrowest(terms))
  prove what_if.may_build(db, counted, chain, worst_case.widest(terms))
}

// The numbers of the exceptions, or of the earlier drawings, that are for parts in this chain,
// oldest first.
pub fn involved(chain: [Link], counted: [OffSize], kind: Kind) -> List<Int> {
  claim every number: Int {
    result.has(number) == any off in counted {
      off.kind == kind and off.number == number and safety.is_in_chain(chain, off.part_id)
    }
  }

  found = counted.filter(off => off.kind == kind and chain.any(link => link.part_id == off.part_id))
  found.map(off => off.number).sorted()
}

pub fn earlier_in(db: State, chain: [Link], counted: [OffSize]) -> List<EarlierRange> {
  involved(chain, counted, :earlier_drawing).map(number => earlier_range(db, number))
}

// It goes by what its pieces were made as, though its part may since have been renamed or deleted.
pub fn earlier_range(db: State, number: Int) -> EarlierRange {
  earlier = db.earlier.get(number) else panic("an earlier drawing stays for good")
  EarlierRange {
    number,
    part_id: earlier.part_id,
    part: earlier.part.title(),
    allowed: earlier.part.allowed(),
  }
}

pub fn has_parts(db: State, chain: [Link]) -> Bool { chain.all(link => db.parts.has(link.part_id)) }

fn holds(db: State, gap: Gap, open: [OffSize]) -> Bool {
  proved require what_if.lists_just(db, :open, open)
  claim result == safety.holds(db, gap)

  has_parts(db, gap.chain) and gap.limits.admit(worst(db, gap.chain, open))
}

pub fn failing_gap(db: State) -> Gap? {
  claim (result is none) == safety.every_gap_holds(db)
  claim if result is some(gap) {
    not safety.holds(db, gap) and any id: Text { db.gaps.row(id)?.drawing == gap }
  }

  open = off_sizes(db, :open)
  db.gaps.all().values().first_where(gap => not holds(db, gap.drawing, open))?.drawing
}

// A mutation calls this after its edits, so that it judges just what would be saved. Failing undoes
// them. Changes are made one at a time, so no other can come between this and the save. `opened` is
// the number of the earlier drawing that those edits have opened, if they have.
pub fn check_gaps(db: State, opened: Int? = none) {
  claim succeeds == safety.every_gap_holds(db)

  gap = failing_gap(db) else return
  fail calls.invalid(why_it_fails(db, gap, opened))
}

// Closing something can't be undone, so nothing is named unless closing it all would mend the gap.
// Nobody can close what this change would open, so that's never named.
fn why_it_fails(db: State, gap: Gap, opened: Int?) -> Text {
  drawn = worst(db, gap.chain, [])
  if not gap.limits.admit(drawn) { return breach(gap, drawn) }

  open = off_sizes(db, :open)
  own = open.filter(off => off.kind is :earlier_drawing and off.number == opened)
  at_best = worst(db, gap.chain, own)
  if not gap.limits.admit(at_best) {
    return "With pieces made before this change still on the line, {breach(gap, at_best)}"
  }

  others = open.filter(off => not own.has(off))
  names = involved(gap.chain, others, :exception).map(label)
    + earlier_in(db, gap.chain, others).map(earlier => "the {earlier.text()}")
  "With {in_a_sentence(names)} open, {breach(gap, worst(db, gap.chain, open))}"
}

fn breach(gap: Gap, span: Span) -> Text { "“{gap.name}” {gap.limits.breach(span)}." }

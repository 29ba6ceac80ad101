// How a chain of sizes adds up to a gap, at its narrowest and its widest.
import ./sizes { Mm, Span }

pub type Sign = adds | subtracts

// One size in a chain, which may be anywhere in `sizes`.
pub data Term { sign: Sign, sizes: Span }

// The sizes of a part that can reach the line. `also_counted` has those of its exceptions and
// earlier drawings. Pieces that are within today's drawing are still used beside them, so they only
// widen this.
pub fn sizes_in_use(allowed: Span, also_counted: [Span]) -> Span {
  claim result.low <= allowed.low and allowed.high <= result.high
  claim every sizes in also_counted { result.low <= sizes.low and sizes.high <= result.high }
  claim result.low == allowed.low or any sizes in also_counted { sizes.low == result.low }
  claim result.high == allowed.high or any sizes in also_counted { sizes.high == result.high }

  var low = allowed.low, high = allowed.high
  for sizes in also_counted {
    low = min(low, sizes.low)
    high = max(high, sizes.high)
  }

  Span { low, high }
}

// What a term adds to the gap. One that subtracts makes the gap narrowest when it's largest.
pub fn Term.effect(self) -> Span {
  match @sign {
    :adds => @sizes
    :subtracts => Span { low: -@sizes.high, high: -@sizes.low }
  }
}

// The narrowest and the widest that the gap can be.
pub fn add_up(terms: [Term]) -> Span {
  Span { low: terms.sum(term => term.effect().low), high: terms.sum(term => term.effect().high) }
}

// ## What the sum means on the line

// The gap, in micrometers, of one wiper that's built from pieces of these sizes.
pub spec fn built_gap(signs: [Sign], pieces: [Mm]) -> Int {
  if signs.is_empty() or pieces.is_empty() { return 0 }
  rest = built_gap(signs[1..], pieces[1..])
  if signs[0] is :adds { rest + pieces[0].units } else { rest - pieces[0].units }
}

// However the pieces are picked, the gap is never worse than its worst case.
pub proof fn no_build_is_worse(terms: [Term], pieces: [Mm]) {
  require pieces.size == terms.size
  require every i in 0..terms.size { terms[i].sizes.low <= pieces[i] <= terms[i].sizes.high }
  claim add_up(terms).low.units
    <= built_gap(terms.map(term => term.sign), pieces)
    <= add_up(terms).high.units

  if terms.size > 0 { no_build_is_worse(terms[1..], pieces[1..]) }
}

// The pieces that make the gap narrowest, and those that make it widest.
pub spec fn narrowest(terms: [Term]) -> List<Mm> {
  terms.map(term => if term.sign is :adds { term.sizes.low } else { term.sizes.high })
}

pub spec fn widest(terms: [Term]) -> List<Mm> {
  terms.map(term => if term.sign is :adds { term.sizes.high } else { term.sizes.low })
}

// Both ends of a worst case can really be built, so it doesn't refuse anything needlessly.
pub proof fn both_ends_can_be_built(terms: [Term]) {
  spec signs = terms.map(term => term.sign)
  claim built_gap(signs, narrowest(terms)) == add_up(terms).low.units
  claim built_gap(signs, widest(terms)) == add_up(terms).high.units

  if terms.size > 0 { both_ends_can_be_built(terms[1..]) }
}

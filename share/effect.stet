// What one exception does to one gap.
import ./sizes { Limits, Mm, Span }

pub data Effect {
  key gap_id: Text,
  gap_name: Text,
  limits: Limits,
  drawn: Span,        // The worst case from the drawings alone.
  without: Span,      // With the other open exceptions, and the open earlier drawings.
  with_it: Span,      // With this one as well.
  others: List<Int>,  // The numbers of those other exceptions.
  fits_alone: Bool,   // Whether it would fit with nothing else open.

  // The numbers of those earlier drawings. A decision that's older than this field counted none.
  earlier: List<Int> = [],
}

pub spec fn Effect.is_within_limits(self) -> Bool {
  @limits.least <= @with_it.low and (if @limits.most is some(most) { @with_it.high <= most })
}

pub fn Effect.fits(self) -> Bool {
  claim result == @is_within_limits()

  @limits.admit(@with_it)
}

pub fn Effect.spare(self) -> Mm { @limits.spare(@with_it) }

// What the tightest gap would have to spare, or none if no gap is affected.
pub fn least_spare(effects: [Effect]) -> Mm? {
  claim (result is none) == effects.is_empty()

  // The page's verdict comes from this.
  claim ((result else 0) >= 0) == every effect in effects { effect.is_within_limits() }

  effects.map(effect => effect.spare()).min()
}

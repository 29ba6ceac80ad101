// What one exception does to one gap.
import ./sizes { Limits, Mm, Span }

pub data Effect {
  key gap_id: Text,
  gap_name: Text,
  limits: Limits,
  drawn: Span,        // The worst case from the drawings alone.
  without: Span,      // With the other open exceptions.
  with_it: Span,      // With this one as well.
  others: List<Int>,  // The numbers of those other exceptions.
  fits_alone: Bool,   // Whether it would fit without them.
}

pub fn Effect.fits(self) -> Bool { @limits.admit(@with_it) }
pub fn Effect.spare(self) -> Mm { @limits.spare(@with_it) }

// What the tightest gap would have to spare, or none if no gap is affected.
pub fn least_spare(effects: [Effect]) -> Mm? { effects.map(effect => effect.spare()).min() }

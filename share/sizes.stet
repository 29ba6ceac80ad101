// Sizes, ranges of them, and the limits that a gap has to stay within.

// Millimeters to three places. A Decimal is held as a whole number of its last place, so this is a
// count of micrometers, and sums of it are exact.
pub type Mm = Decimal(3)

// Nothing on a vehicle comes near the upper limit, which keeps sums from overflowing.
pub type Length = Mm where 0 <= it <= 10_000, "Enter a size from 0 to 10,000 mm."

// A range of sizes, which includes both of its ends.
pub data Span { low: Mm, high: Mm }

pub fn Span.only(size: Mm) -> Span { Span { low: size, high: size } }
pub fn Span.has(self, size: Mm) -> Bool { @low <= size <= @high }
pub fn Span.covers(self, other: Span) -> Bool { @low <= other.low and other.high <= @high }
pub fn Span.text(self) -> Text { "{@low} to {@high} mm" }

// The difference between two sizes is small, so it's shown in micrometers.
pub fn micrometers(difference: Mm) -> Text { "{difference.units.with_commas()} µm" }

// Says how far a size is outside this range.
pub fn Span.miss(self, size: Mm) -> Text {
  if size > @high { return "{micrometers(size - @high)} over" }
  if size < @low { return "{micrometers(@low - size)} under" }
  "within the drawing"
}

// A gap is negative where parts overlap, as in a press fit.
pub type Limit = Mm where -10_000 <= it <= 10_000, "Enter a limit from -10,000 to 10,000 mm."

// Many gaps are only a clearance, and can't be too wide. Their `most` is none.
pub data Limits { least: Limit, most: Limit? = none }
  where least <= (most else least), "The lower limit can't be more than the upper one."

pub fn Limits.text(self) -> Text {
  if @most is some(most) { "{@least} to {most} mm" } else { "at least {@least} mm" }
}

pub spec fn Limits.allow(self, gap_in_micrometers: Int) -> Bool {
  @least.units <= gap_in_micrometers
    and (if @most is some(most) { gap_in_micrometers <= most.units })
}

// How far a worst case is from the nearer limit. It's negative if the worst case is past one.
pub fn Limits.spare(self, worst: Span) -> Mm {
  above_least = worst.low - @least
  if @most is some(most) { min(above_least, most - worst.high) } else { above_least }
}

pub fn Limits.admit(self, worst: Span) -> Bool {
  claim if worst.low <= worst.high {
    result == (@allow(worst.low.units) and @allow(worst.high.units))
  }

  @spare(worst) >= 0
}

// Says what's wrong with a worst case that isn't admitted, to follow the gap's name.
pub fn Limits.breach(self, worst: Span) -> Text {
  spare = @spare(worst)
  if worst.low - @least == spare {
    "could narrow to {worst.low} mm, which is {micrometers(-spare)} under its limit"
  } else {
    "could widen to {worst.high} mm, which is {micrometers(-spare)} over its limit"
  }
}

expect Mm.read("450.301")?.units == 450_301
expect Mm.read("450.3001") is none

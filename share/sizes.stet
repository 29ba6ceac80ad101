// Sizes, and ranges of them.

// Millimeters to three places. A Decimal is held as a whole number of its last place, so this is a
// count of micrometers, and sums of it are exact.
pub type Mm = Decimal(3)

// Nothing on a vehicle comes near the upper limit, which keeps sums from overflowing.
pub type Length = Mm where 0 <= it <= 10_000, "Enter a size from 0 to 10,000 mm."

// A range of sizes, which includes both of its ends.
pub data Span { low: Mm, high: Mm }

pub fn Span.text(self) -> Text { "{@low} to {@high} mm" }

expect Mm.read("450.301")?.units == 450_301
expect Mm.read("450.3001") is none

// How many requests a reviewer may grant at once.
pub const max_ticks = 50

// The evening's clock. Times are whole milliseconds, so nothing depends on how a sum was rounded.

pub const second = 1_000
pub const minute = 60 * second
pub const hour = 60 * minute

pub const first_hour = 7
pub const midnight = (12 - first_hour) * hour

// Milliseconds since the washing-up was done, at seven.
pub type Time = Int where 0 <= it <= midnight

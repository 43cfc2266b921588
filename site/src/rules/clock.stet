// The evening's clock. Times are whole milliseconds, so nothing depends on how a sum was rounded.

pub const second = 1_000
pub const minute = 60 * second
pub const hour = 60 * minute

pub const first_hour = 7
pub const midnight = (12 - first_hour) * hour

// Milliseconds since the washing-up was done, at seven.
pub type Time = Int where 0 <= it <= midnight

// The nearest time that's in the evening.
pub fn within_evening(time: Int) -> Time { time.clamp(0, midnight) }

// Such as "9:03".
pub fn to_the_minute(time: Int) -> Text {
  "{first_hour + time / hour}:{(time / minute % 60).zero_pad(2)}"
}

// Such as "9:03:07".
pub fn to_the_second(time: Int) -> Text {
  "{to_the_minute(time)}:{(time / second % 60).zero_pad(2)}"
}

expect to_the_second(2 * hour + 3 * minute + 7_999) == "9:03:07"
expect to_the_minute(midnight) == "12:00"

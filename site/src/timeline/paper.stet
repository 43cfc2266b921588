// Where times and dishes are on the timeline. Its units are the screen's pixels.
import ../rules/clock { hour, midnight, minute, second }
import ../rules/dish { Dish }
import ../rules/lens { Lens }

pub const height = 226.0
pub const lane_height = 28.0

// The lanes lie between these heights, with the doodles above and the ruler below.
pub const ribbons_top = 38.0
pub const ribbons_foot = 204.0

const first_lane = ribbons_top + lane_height / 2.0
const right_margin = 22.0

// The times from `start` to `start + span` lie between `left` and `right`.
pub data Paper { start: Int, span: Int, left: F64, right: F64 }

pub fn Paper.new(lens: Lens, width: F64) -> Paper {
  // The paper has the moment on it, and either end of the evening that the lens reaches.
  claim result.span == lens.span and 0 <= result.start <= lens.time <= result.start + result.span
  claim if lens.start == 0 { result.start == 0 }
  claim if lens.start + lens.span == midnight { result.start + result.span == midnight }

  // Scrolling by less than half a pixel isn't worth redrawing the ribbons for.
  rounded = lens.start - lens.start % max(lens.span / 3_000, 1)
  must_reach = if lens.start + lens.span == midnight { midnight } else { lens.time }
  Paper {
    start: max(rounded, must_reach - lens.span),
    span: lens.span,
    left: if width < 700.0 { 36.0 } else { 116.0 },
    right: width - right_margin,
  }
}

pub fn Paper.has_room_for_names(self) -> Bool { @left > 100.0 }
pub fn Paper.width(self) -> F64 { @right + right_margin }
pub fn Paper.end(self) -> Int { @start + @span }
pub fn Paper.pixels(self, length: Int) -> F64 { F64(length) * (@right - @left) / F64(@span) }
pub fn Paper.x(self, time: Int) -> F64 { @left + @pixels(time - @start) }
pub fn Paper.time_at(self, x: F64) -> Int { @start + @length(x - @left) }

pub fn Paper.length(self, pixels: F64) -> Int {
  (pixels * F64(@span) / (@right - @left)).round().to_int_clamped()
}

// How many pixels before and after its rhythm a ribbon is out of its lane.
pub fn Paper.approach(self) -> F64 { @pixels(4 * minute).clamp(6.0, 26.0) }

// Whether the braids are so close together that they need a finer pen.
pub fn Paper.is_crowded(self) -> Bool { @pixels(minute) < 2.0 }

pub fn lane(dish: Dish) -> F64 { first_lane + F64(Int(dish)) * lane_height }

// A point, as it's written in a path.
pub fn point(x: F64, y: F64) -> Text { "{(x * 10.0).round() / 10.0} {(y * 10.0).round() / 10.0}" }

const tick_intervals = [
  second,
  2 * second,
  5 * second,
  15 * second,
  30 * second,
  minute,
  2 * minute,
  5 * minute,
  15 * minute,
  30 * minute,
]

pub data Tick { key time: Int, label: Text }

// Round times, as close together as their labels allow.
pub fn Paper.ticks(self) -> List<Tick> {
  interval = tick_intervals.first_where(length => @pixels(length) >= 80.0) else hour
  var ticks = List<Tick>()
  for count in @start.ceil_div(interval)..=@end() / interval {
    time = count * interval
    label = if interval < minute { clock.to_the_second(time) } else { clock.to_the_minute(time) }
    ticks.push(Tick { time, label })
  }

  ticks
}

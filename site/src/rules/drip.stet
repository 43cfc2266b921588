// How fast a drop swells, and when it lets go.
import ./clock { Time, midnight, minute, second }
import ./dish { Dish, dish_count }
import ./rack { Tilt }

// Every drop takes the same time from letting go to landing, so those that let go together land
// together.
pub const fall_time = 400

// A dish that would take longer than this over a drop has stopped dripping.
pub const slowest = 45 * second

// This is long enough for a drop to land before the next can be shaken loose, as `lets_go` claims.
pub const fastest = 600

// How long the rack takes to settle after the ladle has tipped.
pub const settling_time = 15 * minute

// How much sooner each drop that lets go can shake another loose, in thousandths of its swelling.
const shiver = 30

// A drop that's gathering on a dish's lip. Left alone, it lets go when it's `due`.
pub data Swelling { since: Int, due: Int }

pub spec fn Swelling.is_tonight(self) -> Bool { -slowest <= @since <= @due <= midnight + slowest }

// How long a drop takes at each tilt, as a percentage.
table tilt_percent(notches: Int) -> Int {
  0    => 130
  1    => 115
  2    => 100
  else => 85
}

// How long a dish's next drop will take to swell, or none if it's too dry to drip. `calm_for` is
// the time since the ladle last woke the rack.
pub fn swelling_time(dish: Dish, drops: Size, tilt: Tilt, calm_for: Size) -> Int? {
  claim never panics
  claim if result is some(time) { fastest <= time <= slowest }

  // A dish stops dripping well before the drafts could dry a hanging drop off it.
  claim if drops < 10 { result is none }

  // A wet dish drips, however it stands.
  claim if drops >= 350 { result is not none }

  if drops == 0 { return none }
  calm_thousandths = 400 + 600 * min(calm_for, settling_time) / settling_time
  time = dish.cling * tilt_percent(tilt.abs()) * calm_thousandths / 100_000 / drops
  if time > slowest { none } else { max(time, fastest) }
}

// A dish never drips faster for being emptier, flatter, or longer since the ladle last tipped.
pub proof fn only_slows(
  dish: Dish,
  drops: Size,
  tilt: Tilt,
  calm_for: Size,
  fewer: Size,
  flatter: Tilt,
  longer: Size,
) {
  require fewer <= drops and flatter.abs() <= tilt.abs() and longer >= calm_for
  claim if swelling_time(dish, fewer, flatter, longer) is some(slower) {
    swelling_time(dish, drops, tilt, calm_for) is some(time) and time <= slower
  }
}

// Whether this drop lets go now, while `shakes` drops are shaking the rack.
pub fn Swelling.lets_go(self, now: Time, shakes: Int) -> Bool {
  proved require @is_tonight() and 0 <= shakes <= dish_count
  claim never panics
  claim if @due <= now { result }

  // However hard the rack is shaken, the drop before this one has had time to land.
  claim if result and @due - @since >= fastest { now > @since + fall_time }

  (@due - now) * 1_000 <= shakes * shiver * (@due - @since)
}

// How many drops let go now. Each one sends a shiver along the wire, which may shake loose another
// that's nearly ready, which adds its own shiver. That's what holds two dishes in step for a few
// minutes, and what once in a while brings down all six drops at once.
pub fn count_shakes(swellings: [Swelling?], now: Time) -> Int {
  proved require swellings.size <= dish_count
  proved require every swelling in swellings {
    if swelling is some(drop) { drop.is_tonight() }
  }

  claim never panics
  claim 0 <= result <= swellings.size

  var shakes = 0
  for _ in swellings {
    loosened = swellings.count(swelling => swelling is some(drop) and drop.lets_go(now, shakes))
    if loosened == shakes { break }
    shakes = loosened
  }

  shakes
}

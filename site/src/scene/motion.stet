// Where the moving things are at a moment. Nothing here remembers an earlier frame.
import ../rules/dish { Dish }
import ../rules/drip { fall_time }
import ../rules/kitchen { Fall, Kitchen }
import ../rules/plan { Plan }
import ../rules/rack { Rack }
import ./geometry { Point, Pose }

pub const ripe_radius = 8.5

// A ripe drop hangs with its middle this far below the lip.
pub const ripe_drop = 19.0

const splash_time = 520
const stream_splash_time = 300
const swing_time = 3_200

// How far through a stretch of time we are, from 0 to 1, or none if we're outside it.
fn progress(time: Int, start: Int, length: Int) -> F64? {
  if start <= time < start + length { F64(time - start) / F64(length) } else { none }
}

// How far the drop on a dish's lip has swollen, from 0 to 1.
pub fn ripeness(kitchen: Kitchen, dish: Dish, time: Int) -> F64? {
  drop = try kitchen.swelling(dish)
  progress(time, drop.since, drop.due - drop.since)
}

fn ends_of(fall: Fall, dish: Dish, kitchen: Kitchen, rack: Rack) -> (Point, Point) {
  lip = geometry.lip(dish, geometry.pose_on(fall.from), fall.from.tilt)
  (lip + Point { y: ripe_drop }, geometry.landing(lip, fall.from, rack, kitchen.water))
}

pub fn falling_drop(kitchen: Kitchen, rack: Rack, dish: Dish, time: Int) -> Point? {
  fall = try kitchen.last_fall(dish)
  share = try progress(time, fall.lands_at - fall_time, fall_time)
  (from, to) = ends_of(fall, dish, kitchen, rack)
  Point { x: from.x + (to.x - from.x) * share, y: from.y + (to.y - from.y) * share * share }
}

// How far a dish's last splash has spread, from 0 to 1.
pub fn splash_age(kitchen: Kitchen, dish: Dish, time: Int) -> F64? {
  progress(time, (try kitchen.last_fall(dish)).lands_at, splash_time)
}

pub data Splash { at: Point, age: F64 }

// A splash or a stream outlasts the millisecond in which its water is counted. It has to end if
// something else comes beneath it, or that would seem to get the water.
fn keeps_its_catcher(fall: Fall, plan: Plan, time: Int) -> Bool {
  time <= fall.lands_at
    or plan.rack_at(time).beneath(fall.from) == plan.rack_at(fall.lands_at).beneath(fall.from)
}

// A drip's splash. A pour's is drawn with its stream, which doesn't fall from the lip.
pub fn splash(kitchen: Kitchen, plan: Plan, dish: Dish, time: Int) -> Splash? {
  age = try splash_age(kitchen, dish, time)
  fall = try kitchen.last_fall(dish)
  if fall.is_pour() or not keeps_its_catcher(fall, plan, time) { return none }
  Splash { at: ends_of(fall, dish, kitchen, plan.rack_at(time)).1, age }
}

// How far over a tipping dish has swung, from 0 to 1. It goes over as its water falls, stays there,
// and rights itself slowly.
pub fn swing(kitchen: Kitchen, dish: Dish, time: Int) -> F64 {
  fall = kitchen.last_fall(dish) else return 0.0
  if not fall.is_pour() { return 0.0 }
  share = progress(time, fall.lands_at - fall_time, swing_time) else return 0.0
  min(share * F64(swing_time / fall_time), (1.0 - share) * 3.0).clamp(0.0, 1.0)
}

// How hard a tipped dish is pouring, up to 1. It pours only from the spot where it tipped.
pub fn stream_strength(kitchen: Kitchen, plan: Plan, dish: Dish, time: Int) -> F64? {
  fall = try kitchen.last_fall(dish)
  strength = swing(kitchen, dish, time) * 2.0 - 1.0
  is_pouring = strength > 0.0
    and plan.rack_at(time).spot(dish) == fall.from
    and keeps_its_catcher(fall, plan, time)
  if is_pouring { strength } else { none }
}

// A stream splashes over and over, and is at its brightest as the pour lands.
pub fn stream_splash_age(kitchen: Kitchen, dish: Dish, time: Int) -> F64 {
  fall = kitchen.last_fall(dish) else panic("a stream has no pour")
  F64((time - fall.lands_at).floor_mod(stream_splash_time)) / F64(stream_splash_time)
}

pub fn pose(kitchen: Kitchen, rack: Rack, dish: Dish, time: Int) -> Pose {
  resting = geometry.pose_on(rack.spot(dish))
  tipped = if resting.degrees > 0.0 { 48.0 } else { -48.0 }
  Pose {
    ..resting,
    degrees: resting.degrees + (tipped - resting.degrees) * swing(kitchen, dish, time),
  }
}

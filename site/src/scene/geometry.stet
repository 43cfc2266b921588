// Where things are in the picture of the kitchen.
import ../rules/dish { Dish }
import ../rules/rack { Peg, Rack, Spot, Tilt, is_on_top, last_peg }
import ../rules/water { Water, all_drops }

pub const width = 1100.0
pub const height = 500.0

pub const top_shelf = 172.0
pub const bottom_shelf = 362.0
pub const tray_floor = 474.0

const tray_left = 320.0
const tray_right = 1060.0
const first_peg_x = 385.0
const peg_spacing = 76.0
const degrees_a_notch = 7.0
const dish_scale = 1.1

pub data Point { x: F64 = 0.0, y: F64 = 0.0 }
pub Point is vector

pub fn peg_point(peg: Peg) -> Point {
  y = if is_on_top(peg) { top_shelf } else { bottom_shelf }
  Point { x: first_peg_x + F64(peg) * peg_spacing, y }
}

// The peg that a dish goes on if it's put down with its base here, or none if that's off the rack.
pub fn peg_near(base: Point) -> Int? {
  var nearest: Int? = none, least = 130.0
  for peg in 0..=last_peg {
    gap = peg_point(peg) - base
    if gap.x.hypot(gap.y) < least { (nearest, least) = (some(peg), gap.x.hypot(gap.y)) }
  }

  nearest
}

// How a dish is held. Each is drawn with the middle of its base at the origin, and turns about
// that.
pub data Pose { base: Point, degrees: F64 }

pub fn pose_on(spot: Spot) -> Pose {
  Pose { base: peg_point(spot.peg), degrees: F64(spot.tilt) * degrees_a_notch }
}

pub fn Pose.transform(self) -> Text {
  "translate({@base.x.to_fixed(0)} {@base.y.to_fixed(0)}) rotate({@degrees.to_fixed(1)}) scale({dish_scale})"
}

// Where a point of a dish's drawing is in the picture.
pub fn Pose.place(self, point: Point) -> Point {
  (sin, cos) = (@degrees.to_radians().sin(), @degrees.to_radians().cos())
  @base + Point { x: point.x * cos - point.y * sin, y: point.x * sin + point.y * cos } * dish_scale
}

// The point of a dish's outline that it drips from while it leans to the right.
table right_lip(dish: Dish) -> (F64, F64) {
  :colander => (30.0, 1.0)
  :saucer   => (42.0, -9.0)
  :teapot   => (30.0, 1.0)
  :mug      => (32.0, 1.0)
  :plate    => (24.0, -3.0)
  :ladle    => (22.0, -4.0)
}

// The right end of the part of a dish that catches drops from above.
pub table right_rim(dish: Dish) -> (F64, F64) {
  :colander => (42.0, -76.0)
  :saucer   => (36.0, -50.0)
  :teapot   => (12.0, -83.0)
  :mug      => (24.0, -82.0)
  :plate    => (30.0, -111.0)
  :ladle    => (32.0, -54.0)
}

pub fn lip(dish: Dish, pose: Pose, tilt: Tilt) -> Point {
  if tilt == 0 { return pose.place(Point { y: 1.0 }) }
  (x, y) = right_lip(dish)
  pose.place(Point { x: x.copysign(F64(tilt)), y })
}

pub fn tray_surface(water: Water) -> F64 {
  tray_floor - 3.0 - 46.0 * F64(water.in_tray) / F64(all_drops)
}

// Where water lands if it leaves a dish on this spot at `from`.
pub fn landing(from: Point, spot: Spot, rack: Rack, water: Water) -> Point {
  in_tray = Point { x: from.x.clamp(tray_left, tray_right), y: tray_surface(water) }
  catcher = rack.beneath(spot) else return in_tray
  (x, y) = right_rim(catcher)
  pose_on(rack.spot(catcher)).place(Point { x: x.copysign(F64(-spot.tilt)), y })
}

// Where things are in the picture of the kitchen.
import ../rules/rack { Peg, Spot, is_on_top }

pub const width = 1100.0
pub const height = 500.0

pub const top_shelf = 172.0
pub const bottom_shelf = 362.0

const first_peg_x = 385.0
const peg_spacing = 76.0
const degrees_a_notch = 7.0

pub data Point { x: F64 = 0.0, y: F64 = 0.0 }
pub Point is vector

pub fn peg_point(peg: Peg) -> Point {
  y = if is_on_top(peg) { top_shelf } else { bottom_shelf }
  Point { x: first_peg_x + F64(peg) * peg_spacing, y }
}

// How a dish is held. Each is drawn with the middle of its base at the origin, and turns about
// that.
pub data Pose { base: Point, degrees: F64 }

pub fn pose_on(spot: Spot) -> Pose {
  Pose { base: peg_point(spot.peg), degrees: F64(spot.tilt) * degrees_a_notch }
}

pub fn Pose.transform(self) -> Text {
  "translate({@base.x.to_fixed(0)} {@base.y.to_fixed(0)}) rotate({@degrees.to_fixed(1)})"
}

// The part of the kitchen that the picture shows.
import ./geometry { Point }

const closest_height = 84.0

pub data Frame { x: F64, y: F64 = 0.0, width: F64, height: F64 = geometry.height }

pub const whole_room = Frame { x: 0.0, width: geometry.width }

// A phone leaves out the sink, so that the dishes are large enough to pick up.
pub const just_the_rack = Frame { x: 276.0, width: geometry.width - 276.0 }

// Closes in on a point, which drifts to the middle as `closeness` goes from 0 to 1.
pub fn Frame.closed_in(self, point: Point, closeness: F64) -> Frame {
  if closeness == 0.0 { return self }
  scale = (closest_height / @height).pow(closeness)
  middle = Point { x: @x + @width / 2.0, y: @y + @height / 2.0 }
  new_middle = point + (middle - point) * (scale * (1.0 - closeness))
  (width, height) = (@width * scale, @height * scale)
  Frame { x: new_middle.x - width / 2.0, y: new_middle.y - height / 2.0, width, height }
}

pub fn Frame.has(self, point: Point) -> Bool {
  @x <= point.x <= @x + @width and @y <= point.y <= @y + @height
}

pub fn Frame.view_box(self) -> Text {
  [@x, @y, @width, @height].map(part => part.to_fixed(1)).join(" ")
}

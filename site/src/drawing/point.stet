// Places in the board's picture. Floats are only for drawing, and never decide a rule.
import ../rules/grid { Hole, columns, rows }

pub const hole_gap = 100.0
const margin = 90.0
pub const picture_width = hole_gap * F64(columns - 1) + 2.0 * margin
pub const picture_height = hole_gap * F64(rows - 1) + 2.0 * margin

pub data Point { x: F64 = 0.0, y: F64 = 0.0 }
pub Point is vector

pub fn center(hole: Hole) -> Point {
  Point { x: margin + hole_gap * F64(hole.x), y: margin + hole_gap * F64(hole.y) }
}

pub fn Point.length(self) -> F64 { @dot(self).sqrt() }
pub fn Point.angle(self) -> F64 { @y.atan2(@x) }
pub fn Point.dot(self, other: Point) -> F64 { @x * other.x + @y * other.y }

// Positive if `other` points clockwise of this.
pub fn Point.cross(self, other: Point) -> F64 { @x * other.y - @y * other.x }

pub fn Point.toward(self, other: Point, share: F64) -> Point { self + (other - self) * share }

// Turned clockwise about the origin.
pub fn Point.turned(self, angle: F64) -> Point {
  self * angle.cos() + Point { x: -@y, y: @x } * angle.sin()
}

// The distance to the nearest place between the line's two ends.
pub fn Point.distance_to_line(self, from: Point, to: Point) -> F64 {
  line = to - from
  if (self - from).dot(line) <= 0.0 { return (self - from).length() }
  if (self - to).dot(line) >= 0.0 { return (self - to).length() }
  line.cross(self - from).abs() / line.length()
}

// The point as SVG's paths and transforms write it.
pub fn Point.svg(self) -> Text { "{tenths(@x)} {tenths(@y)}" }

fn tenths(number: F64) -> Text {
  text = number.to_fixed(1)
  text.strip_suffix(".0") else text
}

pub fn placed_at(hole: Hole) -> Text { "translate({center(hole).svg()})" }

pub fn line_through(holes: [Hole]) -> Text {
  "M {holes.map(hole => center(hole).svg()).join(" L ")}"
}

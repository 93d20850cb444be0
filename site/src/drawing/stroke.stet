// The lines and curves that a band is drawn with.
import math { pi, tau }
import ./point { Point }

// How SVG draws it, from where the last stroke ended, and points along it from end to end.
pub type Stroke { svg: Text, points: List<Point> }

// A curve is measured in this many straight steps.
const steps = 32

// How far out a coil swings, which is just over a band's width.
const coil_swing = 10.0

fn along(place: fn(F64) -> Point) -> List<Point> {
  List.filled_by(steps + 1, step => place(F64(step) / F64(steps)))
}

pub fn Stroke.line(from: Point, to: Point) -> Stroke {
  Stroke { svg: "L {to.svg()}", points: [from, to] }
}

// A line that's drawn aside toward one point.
pub fn Stroke.bow(from: Point, toward: Point, to: Point) -> Stroke {
  Stroke {
    svg: "Q {toward.svg()} {to.svg()}",
    points: along(share => bowed(from, toward, to, share)),
  }
}

fn bowed(from: Point, toward: Point, to: Point, share: F64) -> Point {
  from.toward(toward, share).toward(toward.toward(to, share), share)
}

// A line that's drawn aside toward one point and then another.
pub fn Stroke.droop(from: Point, first: Point, second: Point, to: Point) -> Stroke {
  points = along(share => {
    bowed(from, first, second, share).toward(bowed(first, second, to, share), share)
  })

  Stroke { svg: "C {first.svg()} {second.svg()} {to.svg()}", points }
}

// Round the center, clockwise if the angle is positive.
pub fn Stroke.arc(from: Point, center: Point, angle: F64) -> Stroke {
  if angle.abs() > tau { return coil(from, center, angle) }
  points = along(share => center + (from - center).turned(angle * share))
  radius = (from - center).length().to_fixed(0)

  // SVG finds an arc's center from its ends, and near half a lap their rounding would shift it.
  parts = if angle.abs() < 0.75 * pi { 1 } else { 4 }
  ends = List.filled_by(parts, part => points[(part + 1) * steps / parts])
  arcs = ends.map(end => "A {radius} {radius} 0 0 {Int(angle > 0.0)} {end.svg()}")
  Stroke { svg: arcs.join(" "), points }
}

// More than a lap, which swings out and back in so that one lap doesn't hide another.
fn coil(from: Point, center: Point, angle: F64) -> Stroke {
  count = (angle.abs() / tau * 48.0).to_int() else panic("a band has only a few laps")
  outward = (from - center) * (coil_swing / (from - center).length())
  points = List.filled_by(count + 1, step => {
    share = F64(step) / F64(count)
    center + (from - center + outward * (pi * share).sin()).turned(angle * share)
  })

  Stroke { svg: points[1..].map(point => "L {point.svg()}").join(" "), points }
}

pub fn Stroke.distance_to(self, point: Point) -> F64 {
  var least = (point - @points[0]).length()
  for i in 1..@points.size {
    least = min(least, point.distance_to_line(@points[i - 1], @points[i]))
  }

  least
}

// An SVG path for strokes that make a loop.
pub fn closed_path(strokes: [Stroke]) -> Text {
  first = strokes.first() else return ""
  "M {first.points[0].svg()} {strokes.map(stroke => stroke.svg).join(" ")} Z"
}

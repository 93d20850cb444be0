// Reads a band's SVG path back, as a browser would. It knows nothing of how the path was made.
import math { tau }
import ./point { Point }

// Points along the path, each within a few units of the last unless the way between is straight.
pub fn traced(path: Str) -> List<Point> {
  var words = path.split(' ').list().reversed(), points = List<Point>()
  while words.pop() is some(command) {
    var numbers = List<F64>()
    while words.last()?.to_float() is some(number) {
      numbers.push(number)
      _ = words.pop()
    }

    from = points.last() else Point {}
    match (command, numbers) {
      ("M" | "L", [x, y]) => points.push(Point { x, y })
      ("Q", [a, b, x, y]) => points.append(bezier([from, Point { x: a, y: b }, Point { x, y }]))
      ("C", [a, b, c, d, x, y]) =>
        points.append(bezier([from, Point { x: a, y: b }, Point { x: c, y: d }, Point { x, y }]))
      ("A", [radius, _, _, large, clockwise, x, y]) =>
        points.append(arc(from, Point { x, y }, radius, large == 1.0, clockwise == 1.0))
      ("Z", []) => points.push(points[0])
      ("", []) => {}
      else => panic("that isn't a band's path")
    }
  }

  points
}

const steps = 32

fn bezier(controls: [Point]) -> List<Point> {
  List.filled_by(steps, step => {
    var left: List<Point> = controls
    while left.size > 1 {
      left =
        List.filled_by(left.size - 1, i => left[i].toward(left[i + 1], F64(step + 1) / F64(steps)))
    }

    left[0]
  })
}

fn arc(from: Point, to: Point, radius: F64, is_large: Bool, is_clockwise: Bool) -> List<Point> {
  chord = to - from
  if chord.length() == 0.0 { return [] }
  rise = max(radius * radius / chord.dot(chord) - 0.25, 0.0).sqrt()
  rightward = Point { x: -chord.y, y: chord.x }
  middle = from.toward(to, 0.5) + rightward * if is_large == is_clockwise { -rise } else { rise }
  start = (from - middle).angle()
  change = (to - middle).angle() - start
  swept = change - tau * (change / tau).floor() - if is_clockwise { 0.0 } else { tau }
  List.filled_by(steps, step => {
    angle = start + swept * F64(step + 1) / F64(steps)
    middle + Point { x: angle.cos(), y: angle.sin() } * radius
  })
}

// The point of a traced path that's nearest to this one.
pub fn nearest_on(points: [Point], point: Point) -> Point {
  var nearest = points[0]
  for i in 1..points.size {
    (from, along) = (points[i - 1], points[i] - points[i - 1])
    share = ((point - from).dot(along) / max(along.dot(along), 0.000001)).clamp(0.0, 1.0)
    foot = from + along * share
    if (foot - point).length() < (nearest - point).length() { nearest = foot }
  }

  nearest
}

// How far the point is from each band's paint. In styles/pieces.css, a band is 9.5 wide.
pub fn gaps_to(lines: [List<Point>], point: Point) -> List<F64> {
  lines.map(line => max((nearest_on(line, point) - point).length() - 4.75, 0.0))
}

// The band whose paint is nearest, or the top one of those that are as near.
pub fn drawn_nearest(lines: [List<Point>], point: Point) -> Int {
  gaps = gaps_to(lines, point)
  gaps.find_last_where(gap => gaps.all(other => gap < other + 0.01)) else panic("there's no band")
}

// The angle that each step of the path goes clockwise round the point, and how far away it ends.
fn steps_round(points: [Point], middle: Point) -> List<(F64, F64)> {
  List.filled_by(max(points.size - 1, 0), i => {
    (from, to) = (points[i] - middle, points[i + 1] - middle)
    (from.cross(to).atan2(from.dot(to)), to.length())
  })
}

// How many times the path goes clockwise round the point, less how many times the other way.
pub fn times_drawn_round(points: [Point], middle: Point) -> Int {
  var total = 0.0
  for (angle, _) in steps_round(points, middle) { total += angle }
  (total / tau).round().to_int() else panic("it's a small number")
}

// Whether the path curves a third of a lap round the peg, clear of its head. That reaches 32 from
// the peg's center, and on a phone a gap of 3 is about a pixel.
pub fn shows_loop(points: [Point], peg: Point) -> Bool {
  var curved = 0.0
  for (angle, away) in steps_round(points, peg) {
    curved = if 32.0 + 3.0 + 4.75 <= away <= 75.0 and angle.abs() < 0.5 {
      curved + angle
    } else {
      0.0
    }

    if curved.abs() >= tau / 3.0 { return true }
  }

  false
}

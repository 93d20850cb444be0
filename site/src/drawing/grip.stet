// A span of band that's being dragged. Nothing here decides a hook: it only keeps the picture
// honest.
import ../rules/board { Board }
import ../rules/grid { Hole, distance, length_unit }
import ../rules/hook { Hook }
import ../rules/strands
import ./point { Point, center, hole_gap }

// How near to a peg the pointer has to be to count as on it.
pub const peg_reach = 48.0

// `span` is the position of the wrap that the span leaves, and `pointer` is none until it has
// moved.
pub data Grip { band: Int, span: Int, pointer: Point? = none }

// Where a band is doubled, the grip changes to whichever strand faces the pointer.
pub fn Grip.moved_to(self, pointer: Point, board: Board) -> Grip {
  wraps = board.bands[@band].wraps
  held = wraps[@span]
  is_on_left = (center(held.to) - center(held.peg)).cross(pointer - center(held.peg)) < 0.0
  span = strands.outermost(wraps, held.peg, held.to, is_on_left) else @span
  Grip { band: @band, span, pointer }
}

// The hook that letting go would try, if the pointer is on a peg.
pub fn Grip.hook(self, board: Board) -> Hook? {
  wraps = board.bands[@band].wraps
  held = wraps[@span]
  pointer = try @pointer
  peg = try board.pegs.first_where(peg => (center(peg) - pointer).length() < peg_reach)
  if peg == held.peg or peg == held.to { return none }
  strand = wraps[strands.facing(wraps, held, peg)]
  Hook { band: @band, from: strand.peg, to: strand.to, peg }
}

// The band follows the pointer until it meets a peg or its limit.
pub fn Grip.tip(self, board: Board) -> Point {
  band = board.bands[@band]
  held = band.wraps[@span]
  (from, to) = (center(held.peg), center(held.to))
  allowance = band.limit - band.length() + distance(held.peg, held.to)
  longest = F64(allowance) / F64(length_unit) * hole_gap
  middle = from.toward(to, 0.5)
  pointer = @pointer else return middle
  var near = 0.0, far = 1.0
  for _ in 0..12 {
    share = (near + far) / 2.0
    tip = middle.toward(pointer, share)
    is_free = (tip - from).length() + (tip - to).length() <= longest
      and not board.pegs.any(peg => is_inside(center(peg), from, tip, to))
    if is_free { near = share } else { far = share }
  }

  middle.toward(pointer, near)
}

fn is_inside(point: Point, a: Point, b: Point, c: Point) -> Bool {
  sides = [(b - a).cross(point - a), (c - b).cross(point - b), (a - c).cross(point - c)]
  sides.all(side => side > 0.0) or sides.all(side => side < 0.0)
}

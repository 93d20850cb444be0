// A span of band that's being dragged. Nothing here decides whether a hook is allowed.
import ../rules/board { Board }
import ../rules/grid { Hole, distance, length_unit }
import ../rules/hook { Hook }
import ../rules/strands
import ./outline { Outline }
import ./point { Point, center, hole_gap }
import ./stroke { Stroke }

// How near to a peg the pointer has to be to count as on it.
pub const peg_reach = 48.0

// Half the width of a band's edge in styles/pieces.css.
const half_width = 4.75

// No screen shows a difference this small, and curves that coincide are measured to within it.
const tie = 0.3

// `span` is the position of the wrap that the span leaves, and `pointer` is none until it has
// moved.
pub data Grip { band: Int, span: Int, pointer: Point? = none }

// Takes the band that's drawn nearest to a press, and on a tie the one on top. `drawn` has each
// band's strokes. It's none if that band is just dropping off the board.
pub fn Grip.at(press: Point, board: Board, drawn: [List<Stroke>]) -> Grip? {
  gaps = drawn.map(strokes => {
    strokes.map(stroke => max(stroke.distance_to(press) - half_width, 0.0)).min()
  })

  least = try gaps.filter_map(gap => gap).min()
  band = try gaps.find_last_where(gap => gap is some(found) and found < least + tie)
  distances = Outline(board, band).distances_to_spans(press)
  Grip { band, span: try distances.find(try distances.min()) }
}

// Where a band is doubled, the grip changes to whichever strand faces the pointer.
pub fn Grip.moved_to(self, pointer: Point, board: Board) -> Grip {
  wraps = board.bands[@band].wraps
  held = wraps[@span]
  is_on_left = (center(held.to) - center(held.peg)).cross(pointer - center(held.peg)) < 0.0
  span = strands.outermost(wraps, held.peg, held.to, is_on_left) else @span
  Grip { band: @band, span, pointer }
}

// The hook that letting go would try, if the pointer is on a peg.
pub fn Grip.hook(self, board: Board) -> Hook? {
  wraps = board.bands[@band].wraps
  held = wraps[@span]
  pointer = try @pointer
  peg = try board.pegs.first_where(peg => (center(peg) - pointer).length() < peg_reach)
  if peg == held.peg or peg == held.to { return none }
  strand = wraps[strands.facing(wraps, held, peg)]
  Hook { band: @band, from: strand.peg, to: strand.to, peg }
}

// The band follows the pointer until it meets a peg or its limit.
pub fn Grip.tip(self, board: Board) -> Point {
  band = board.bands[@band]
  held = band.wraps[@span]
  (from, to) = (center(held.peg), center(held.to))
  allowance = band.limit - band.length() + distance(held.peg, held.to)
  longest = F64(allowance) / F64(length_unit) * hole_gap
  middle = from.toward(to, 0.5)
  pointer = @pointer else return middle
  var near = 0.0, far = 1.0
  for _ in 0..12 {
    share = (near + far) / 2.0
    tip = middle.toward(pointer, share)
    is_free = (tip - from).length() + (tip - to).length() <= longest
      and not board.pegs.any(peg => is_inside(center(peg), from, tip, to))
    if is_free { near = share } else { far = share }
  }

  middle.toward(pointer, near)
}

fn is_inside(point: Point, a: Point, b: Point, c: Point) -> Bool {
  sides = [(b - a).cross(point - a), (c - b).cross(point - b), (a - c).cross(point - c)]
  sides.all(side => side > 0.0) or sides.all(side => side < 0.0)
}

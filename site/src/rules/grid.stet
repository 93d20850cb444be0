// The pegboard's geometry. It's all in whole numbers, so no question of contact is ever rounded.

pub const columns = 9
pub const rows = 7

// Lengths are counted in millionths of the gap between two holes.
pub const length_unit = 1_000_000

pub type Column = Int where 0 <= it < columns
pub type Row = Int where 0 <= it < rows

// The top left hole is at 0, 0, and y points down.
pub data Hole { x: Column, y: Row }

// Holes compare by column and then by row. That decides which loose corner snaps first, in
// listing.stet, and the keys that results are saved under. So x has to stay the first field.
pub Hole is Ordered

// The way from one hole to another.
pub data Step { x: Int = 0, y: Int = 0 }

pub const all_holes: List<Hole> =
  List.filled_by(columns * rows, i => Hole { x: i % columns, y: i / columns })

pub fn column_name(x: Column) -> Text { "{Char('A' + u8(x))}" }

pub fn Hole.name(self) -> Text { "{column_name(@x)}{@y + 1}" }

pub fn names(holes: [Hole]) -> Text { holes.map(hole => hole.name()).join(" ") }

pub fn Hole.step_to(self, other: Hole) -> Step { Step { x: other.x - @x, y: other.y - @y } }

// Returns none if the step leads off the board.
pub fn Hole.after(self, step: Step) -> Hole? {
  claim (result is none) == not (0 <= @x + step.x < columns and 0 <= @y + step.y < rows)
  claim if result is some(next) { next.x == @x + step.x and next.y == @y + step.y }

  Hole { x: try Column.of(@x + step.x), y: try Row.of(@y + step.y) }
}

pub spec fn Hole.is_within_a_step_of(self, other: Hole) -> Bool {
  -1 <= other.x - @x <= 1 and -1 <= other.y - @y <= 1
}

pub spec fn Step.is_to_neighbor(self) -> Bool {
  -1 <= @x <= 1 and -1 <= @y <= 1 and (@x != 0 or @y != 0)
}

// Positive if the path a, b, c turns clockwise, negative if it turns the other way, and zero if the
// three are in line.
pub fn turn(a: Hole, b: Hole, c: Hole) -> Int {
  (b.x - a.x) * (c.y - a.y) - (b.y - a.y) * (c.x - a.x)
}

// Whether this hole is on the straight line from a to b, and isn't one of its ends.
pub fn Hole.is_between(self, a: Hole, b: Hole) -> Bool {
  turn(a, b, self) == 0 and (a.x - @x) * (b.x - @x) + (a.y - @y) * (b.y - @y) < 0
}

// The distance is rounded up, so a band is never longer than it's measured to be.
pub fn distance(a: Hole, b: Hole) -> Int {
  spec across = (b.x - a.x) * length_unit
  spec down = (b.y - a.y) * length_unit
  spec exact_square = across * across + down * down
  claim result >= 0 and result * result >= exact_square
  claim result == 0 or (result - 1) * (result - 1) < exact_square

  step = a.step_to(b)
  square = (step.x * step.x + step.y * step.y) * length_unit * length_unit
  root = square.isqrt()
  if root * root < square { root + 1 } else { root }
}

// The step to whichever of the eight neighboring holes is nearest in direction. There are no ties,
// since the borders between those directions have irrational slopes.
pub fn Step.to_neighbor(self) -> Step {
  claim -1 <= result.x <= 1 and -1 <= result.y <= 1
  claim if @is_to_neighbor() { result == self }
  claim (@x == 0 and @y == 0) or result.x * @x + result.y * @y > 0

  Step { x: part_along(@x, @y), y: part_along(@y, @x) }
}

// A part counts if it's more than tan 22.5°, which is √2 - 1, times the other part.
fn part_along(part: Int, other: Int) -> Int {
  both = part.abs() + other.abs()
  if both * both > 2 * other * other { part.sign() } else { 0 }
}

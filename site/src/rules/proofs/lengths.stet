// Why an arch is no longer than the corner that it replaces, though each span is rounded up.
//
// Walk along the arch, and add to the length so far how far ahead the tip is, in the direction of
// travel. A step forward keeps that total, and a bend away from the tip can only lower it. It
// starts below the first arm's length, and at the end the tip is behind by less than the second
// arm's.
import ../grid { Hole, distance, length_unit, turn }
import ../shape { length_of }
import ../sweep { Corner, Sweep }
import ../wrap { Wrap }

// This file counts in thousandths of a length's unit. It takes the gap between holes to be a little
// longer than it is, which pays for the rounding.
const fine = 1000
const gap = (length_unit + 2) * fine

// The product of the steps from a to b and from c to d.
spec fn dot(a: Hole, b: Hole, c: Hole, d: Hole) -> Int {
  (b.x - a.x) * (d.x - c.x) + (b.y - a.y) * (d.y - c.y)
}

// The gap, divided by the root of a span's square.
spec fn scale(square: Int) -> Int {
  opaque

  require square > 0
  claim result >= 0 and result * result * square <= gap * gap
  claim gap * gap < (result + 1) * (result + 1) * square

  (gap * gap / square).isqrt()
}

// How far the hole is ahead of `here`, for someone who's going the way from a to b.
spec fn ahead(a: Hole, b: Hole, here: Hole, hole: Hole) -> Int {
  if a == b { 0 } else { dot(a, b, here, hole) * scale(dot(a, b, a, b)) }
}

proof fn by_squares(less: Int, more: Int) {
  require more >= 0 and less * less <= more * more
  claim -more <= less <= more
}

proof fn square_is_larger(number: Int) { claim number * number >= number.abs() }

// No span on this board has a square above 100, which limits what the rounding can add.
proof fn two_steps(a: Hole, b: Hole, c: Hole, d: Hole) {
  spec across = (b.x - a.x) * (d.y - c.y) - (b.y - a.y) * (d.x - c.x)
  claim dot(a, b, c, d) * dot(a, b, c, d) + across * across == dot(a, b, a, b) * dot(c, d, c, d)
  claim -100 <= dot(a, b, c, d) <= 100
  claim 0 <= dot(a, b, a, b) <= 100 and (dot(a, b, a, b) == 0) == (a == b)
  claim 0 <= dot(c, d, c, d) <= 100 and (dot(c, d, c, d) == 0) == (c == d)
  claim across * across >= across.abs()

  square_is_larger(across)
}

spec fn is_measure(length: Int, square: Int) -> Bool {
  length >= 0
    and length * length >= square * length_unit * length_unit
    and (length == 0 or (length - 1) * (length - 1) < square * length_unit * length_unit)
}

proof fn measured(a: Hole, b: Hole) {
  claim is_measure(distance(a, b), dot(a, b, a, b)) and distance(a, b) == distance(b, a)
}

proof fn sum_of_roots(first: Int, second: Int, direct: Int, m: Int, n: Int, product: Int) {
  require m >= 0 and n >= 0 and product * product <= m * n
  require is_measure(first, m) and is_measure(second, n) and is_measure(direct, m + n + 2 * product)
  claim direct <= first + second

  unit = length_unit * length_unit
  product_grows(m * unit, n * unit, first * first, second * second)
  by_squares(product * unit, first * second)
}

proof fn straight_is_shortest(a: Hole, b: Hole, c: Hole) {
  claim distance(a, c) <= distance(a, b) + distance(b, c)

  two_steps(a, b, b, c)
  sum_of_roots(
    distance(a, b),
    distance(b, c),
    distance(a, c),
    dot(a, b, a, b),
    dot(b, c, b, c),
    dot(a, b, b, c),
  )
}

proof fn scale_covers(length: Int, square: Int) {
  require 0 < square <= 100 and is_measure(length, square)
  claim length * fine + 100 <= square * scale(square)
}

proof fn step_forward(a: Hole, b: Hole, tip: Hole) {
  require a != b
  claim distance(a, b) * fine + 100 + ahead(a, b, b, tip) <= ahead(a, b, a, tip)

  scale_covers(distance(a, b), dot(a, b, a, b))
}

proof fn slanted(product: Int, span: Int, square: Int, length: Int) {
  require 0 < span <= 100 and 0 <= square <= 100 and is_measure(length, square)
  require product * product < span * square
  claim -length * fine <= product * scale(span) <= length * fine

  ratio = scale(span)
  by_squares(product * ratio, length * fine)
}

// A hole that's off to one side is further away than it's ahead or behind.
proof fn off_to_one_side(a: Hole, b: Hole, here: Hole, tip: Hole) {
  require turn(a, b, tip) != 0 and (here == a or here == b)
  claim -distance(here, tip) * fine <= ahead(a, b, here, tip) <= distance(here, tip) * fine

  two_steps(a, b, here, tip)
  slanted(dot(a, b, here, tip), dot(a, b, a, b), dot(here, tip, here, tip), distance(here, tip))
}

// One direction, seen against the way to the tip: its parts along and across that, and its square.
spec data Slant { along: Int, across: Int, square: Int }

spec fn is_slant(slant: Slant, reach: Int) -> Bool {
  slant.across > 0
    and slant.square > 0
    and -100 <= slant.along <= 100
    and slant.along * slant.along + slant.across * slant.across == slant.square * reach
}

proof fn nearer_the_tip(near: Slant, far: Slant, reach: Int) {
  require is_slant(near, reach) and is_slant(far, reach) and reach > 0
  require far.along >= 0 and far.along * near.across <= near.along * far.across
  claim far.along * scale(far.square) <= near.along * scale(near.square) + 100

  (k, j, r, s) = (near.along, far.along, scale(near.square) + 1, scale(far.square))
  prove k >= 0
  prove j * j * near.square * reach <= k * k * far.square * reach
  product_grows(j * j * near.square, s * s * far.square, k * k * far.square, r * r * near.square)
  by_squares(j * s, k * r)
}

proof fn further_round(near: Slant, far: Slant, reach: Int) {
  require is_slant(near, reach) and is_slant(far, reach) and reach > 0
  require far.along * near.across <= near.along * far.across
  claim far.along * scale(far.square) <= near.along * scale(near.square) + 100

  // If the tip is behind both, they change places in the mirror.
  if far.along >= 0 {
    nearer_the_tip(near, far, reach)
  } else if near.along <= 0 {
    nearer_the_tip(Slant { ..far, along: -far.along }, Slant { ..near, along: -near.along }, reach)
  }
}

proof fn bend_away(corner: Corner, a: Hole, b: Hole, c: Hole) {
  spec tip = corner.tip

  require corner.side_of(a, b, tip) > 0
    and corner.side_of(b, c, tip) > 0
    and corner.side_of(a, b, c) <= 0

  claim ahead(b, c, b, tip) <= ahead(a, b, b, tip) + 100

  near = Slant {
    along: dot(a, b, b, tip),
    across: corner.side_of(a, b, tip),
    square: dot(a, b, a, b),
  }

  far = Slant {
    along: dot(b, c, b, tip),
    across: corner.side_of(b, c, tip),
    square: dot(b, c, b, c),
  }

  reach = dot(b, tip, b, tip)
  two_steps(a, b, b, tip)
  two_steps(b, c, b, tip)
  prove far.along * near.across - near.along * far.across == corner.side_of(a, b, c) * reach
  mul_monotonic(corner.side_of(a, b, c), 0, reach)
  further_round(near, far, reach)
}

// The total, as far as the span that leaves the last of these caught pegs.
proof fn walk(sweep: Sweep, caught: [Wrap]) {
  spec (corner, path, count) = (sweep.corner, sweep.path, caught.size)

  require sweep.is_joined_up() and sweep.is_arch() and not corner.is_flat()
  require count <= path.size - 2 and every i, wrap in caught { wrap == sweep.caught(i) }

  claim (distance(path[0], path[1]) + length_of(caught)) * fine
      + ahead(path[count], path[count + 1], path[count + 1], corner.tip)
    <= distance(corner.from, corner.tip) * fine

  prove corner.is_leg(path[count], path[count + 1])
  step_forward(path[count], path[count + 1], corner.tip)
  if count == 0 {
    off_to_one_side(path[0], path[1], path[0], corner.tip)
  } else {
    walk(sweep, caught[..count - 1])
    bend_away(corner, path[count - 1], path[count], path[count + 1])
    prove length_of(caught)
      == length_of(caught[..count - 1]) + distance(path[count], path[count + 1])
  }
}

pub proof fn arch_is_shorter(sweep: Sweep, caught: [Wrap]) {
  spec (corner, path) = (sweep.corner, sweep.path)

  require sweep.is_joined_up() and sweep.is_arch()
  require caught.size == path.size - 2 and every i, wrap in caught { wrap == sweep.caught(i) }

  claim distance(path[0], path[1]) + length_of(caught)
    <= distance(corner.from, corner.tip) + distance(corner.tip, corner.to)

  if corner.is_flat() {
    straight_is_shortest(corner.from, corner.tip, corner.to)
  } else {
    walk(sweep, caught)
    off_to_one_side(path[path.size - 2], corner.to, corner.to, corner.tip)
    measured(corner.to, corner.tip)
  }
}

// Facts about holes and lines. Each does its multiplying once, and gives the other proofs only
// signs.
import ../grid { Hole, Step, turn }

pub spec fn sign_of_product(a: Int, b: Int) -> Int {
  if a == 0 or b == 0 { 0 } else if (a > 0) == (b > 0) { 1 } else { -1 }
}

// Whether two numbers with the first two signs could add up to one with the last.
pub spec fn could_add_up(first: Int, second: Int, total: Int) -> Bool {
  (first != 0 and first == -second) or total == (first + second).sign()
}

proof fn signs_add_up(a: Int, b: Int, c: Int, d: Int, e: Int, f: Int) {
  require a * b + c * d == e * f
  claim could_add_up(sign_of_product(a, b), sign_of_product(c, d), sign_of_product(e, f))
}

// The turns between four directions from one hole aren't independent.
pub proof fn four_directions(from: Hole, a: Hole, b: Hole, c: Hole, d: Hole) {
  spec ab = turn(from, a, b)
  spec ac = turn(from, a, c)
  spec ad = turn(from, a, d)
  spec bc = turn(from, b, c)
  spec bd = turn(from, b, d)
  spec cd = turn(from, c, d)
  claim could_add_up(sign_of_product(ab, cd), sign_of_product(ad, bc), sign_of_product(ac, bd))

  signs_add_up(ab, cd, ad, bc, ac, bd)
}

// The same, where the fourth direction is due east.
pub proof fn three_directions(from: Hole, a: Hole, b: Hole, c: Hole) {
  claim could_add_up(
    sign_of_product(turn(from, a, b), c.y - from.y),
    sign_of_product(turn(from, b, c), a.y - from.y),
    sign_of_product(turn(from, a, c), b.y - from.y),
  )
}

// If a and b aren't on opposite sides of the line from c to d, a hole between them is on their
// side.
pub proof fn side_between(hole: Hole, a: Hole, b: Hole, c: Hole, d: Hole) {
  require hole.is_between(a, b)
  claim could_add_up(turn(c, d, a).sign(), turn(c, d, b).sign(), turn(c, d, hole).sign())

  // The hole is a weighted mean of a and b, and so its turn is the same mean of theirs.
  (ax, ay, bx, by) = (a.x - hole.x, a.y - hole.y, b.x - hole.x, b.y - hole.y)
  near = ax * ax + ay * ay
  far = -(ax * bx + ay * by)
  prove near > 0 and far > 0
  signs_add_up(far, turn(c, d, a), near, turn(c, d, b), near + far, turn(c, d, hole))
}

proof fn weighted_total(a: Int, b: Int, c: Int, x: Int, y: Int, z: Int, mean: Int) {
  require (a > 0 and b > 0 and c > 0) or (a < 0 and b < 0 and c < 0)
  require (a + b + c) * mean == a * x + b * y + c * z
  claim if x >= 0 and y >= 0 and z >= 0 { mean.sign() == (x + y + z).sign() }
  claim if x <= 0 and y <= 0 and z <= 0 { mean.sign() == (x + y + z).sign() }
}

// The same holds for a hole inside the triangle a, b, c, and the line from d to e.
pub proof fn side_inside(hole: Hole, a: Hole, b: Hole, c: Hole, d: Hole, e: Hole) {
  spec x = turn(d, e, a)
  spec y = turn(d, e, b)
  spec z = turn(d, e, c)

  require (turn(b, c, hole) > 0 and turn(c, a, hole) > 0 and turn(a, b, hole) > 0)
    or (turn(b, c, hole) < 0 and turn(c, a, hole) < 0 and turn(a, b, hole) < 0)

  claim if (x >= 0 and y >= 0 and z >= 0) or (x <= 0 and y <= 0 and z <= 0) {
    turn(d, e, hole).sign() == (x + y + z).sign()
  }

  weighted_total(turn(b, c, hole), turn(c, a, hole), turn(a, b, hole), x, y, z, turn(d, e, hole))
}

// On the line through a and b, being between them is a matter of one coordinate.
proof fn between_on_a_line(hole: Hole, a: Hole, b: Hole) {
  claim hole.is_between(a, b)
    == (turn(a, b, hole) == 0
      and (a.x < hole.x < b.x or b.x < hole.x < a.x or a.y < hole.y < b.y or b.y < hole.y < a.y))
}

// If a, b and c are in line, the way from a to c by way of b covers the straight one.
pub proof fn in_line(hole: Hole, a: Hole, b: Hole, c: Hole) {
  claim if turn(a, b, c) == 0 and hole.is_between(a, c) {
    hole == b or hole.is_between(a, b) or hole.is_between(b, c)
  }

  if turn(a, b, c) == 0 and hole.is_between(a, c) {
    side_between(hole, a, c, a, b)
    between_on_a_line(hole, a, b)
  }
}

// The way x, y is square to the line that runs `across` and `down`. So a step has a part along it
// just when the step crosses that line from the given side.
pub proof fn square_to_line(x: Int, y: Int, across: Int, down: Int, side: Int, step: Step) {
  require x == side * down and y == -side * across
  claim (x * step.x + y * step.y > 0)
    == (sign_of_product(side, across * step.y - down * step.x) < 0)
}

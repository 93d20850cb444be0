// Facts about holes and lines. Each does its multiplying once, and gives the other proofs only
// signs.
import ../grid { Hole, turn }

pub spec fn sign_of_product(a: Int, b: Int) -> Int {
  if a == 0 or b == 0 { 0 } else if (a > 0) == (b > 0) { 1 } else { -1 }
}

// Whether two numbers with the first two signs could add up to one with the last.
pub spec fn could_add_up(first: Int, second: Int, total: Int) -> Bool {
  (first != 0 and first == -second) or total == (first + second).sign()
}

proof fn signs_add_up(a: Int, b: Int, c: Int, d: Int, e: Int, f: Int) {
  require a * b + c * d == e * f
  claim could_add_up(sign_of_product(a, b), sign_of_product(c, d), sign_of_product(e, f))

  prove sign_of_product(a, b) == (a * b).sign()
  prove sign_of_product(c, d) == (c * d).sign()
  prove sign_of_product(e, f) == (e * f).sign()
}

// The turns between four directions from one hole aren't independent.
pub proof fn four_directions(from: Hole, a: Hole, b: Hole, c: Hole, d: Hole) {
  spec ab = turn(from, a, b)
  spec ac = turn(from, a, c)
  spec ad = turn(from, a, d)
  spec bc = turn(from, b, c)
  spec bd = turn(from, b, d)
  spec cd = turn(from, c, d)
  claim could_add_up(sign_of_product(ab, cd), sign_of_product(ad, bc), sign_of_product(ac, bd))

  signs_add_up(ab, cd, ad, bc, ac, bd)
}

// If a and b aren't on opposite sides of the line from c to d, a hole between them is on their
// side.
pub proof fn side_between(hole: Hole, a: Hole, b: Hole, c: Hole, d: Hole) {
  require hole.is_between(a, b)
  claim could_add_up(turn(c, d, a).sign(), turn(c, d, b).sign(), turn(c, d, hole).sign())

  (ax, ay, bx, by) = (a.x - hole.x, a.y - hole.y, b.x - hole.x, b.y - hole.y)
  near = ax * ax + ay * ay
  far = -(ax * bx + ay * by)
  prove near > 0 and far > 0
  prove (near + far) * turn(c, d, hole) - far * turn(c, d, a) - near * turn(c, d, b)
    == -turn(a, b, hole) * ((d.x - c.x) * ax + (d.y - c.y) * ay)
  signs_add_up(far, turn(c, d, a), near, turn(c, d, b), near + far, turn(c, d, hole))
}

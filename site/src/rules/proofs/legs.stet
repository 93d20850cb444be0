// Why each span that Corner.release finds is a leg.
import ../grid { Hole }
import ../sweep { Corner }
import ./lines { four_directions, side_between }

pub proof fn straight_to_the_end(corner: Corner, here: Hole) {
  require not corner.is_flat() and (here == corner.from or corner.encloses(here))
  claim corner.is_leg(here, corner.to)
}

pub proof fn part_of_a_leg(corner: Corner, a: Hole, b: Hole, hole: Hole) {
  require corner.is_leg(a, b) and hole.is_between(a, b)
  claim corner.encloses(hole) and corner.is_leg(a, hole)

  side_between(hole, a, b, corner.from, corner.tip)
  side_between(hole, a, b, corner.tip, corner.to)
  side_between(hole, a, b, corner.from, corner.to)
  side_between(hole, a, b, a, corner.tip)
  side_between(hole, a, b, a, corner.to)
}

// Aiming at a peg that's further out still gives a leg, if the band has passed no peg so far.
pub proof fn further_out(corner: Corner, behind: Hole, here: Hole, aim: Hole, peg: Hole) {
  require corner.is_leg(here, aim) and corner.encloses(peg) and corner.side_of(here, aim, peg) > 0
  require here == corner.from
    or (corner.is_leg(behind, here)
      and corner.side_of(behind, here, aim) <= 0
      and corner.side_of(behind, here, peg) <= 0)
  claim corner.is_leg(here, peg)

  four_directions(here, behind, aim, peg, corner.tip)
  four_directions(here, corner.to, aim, peg, corner.tip)
}

// Why a corner that lets go keeps the band's laps round each hole that it doesn't sweep. Each leg
// makes a triangle with the tip, and a loop doesn't go round a hole that's outside it.
import ../band { corner_of }
import ../grid { Hole, turn }
import ../shape { laps_round }
import ../sweep { Corner, Sweep }
import ../wrap { Wrap, is_in_first_half, laps_the_short_way }
import ./legs
import ./lines { side_between, side_inside, sign_of_product, three_directions }

pub proof fn there_and_back(hole: Hole, a: Hole, b: Hole) {
  claim laps_the_short_way(hole, a, b) == -laps_the_short_way(hole, b, a)
}

// A line only has laps if it goes from one half of the clock's face to the other.
proof fn across_the_ray(hole: Hole, a: Hole, b: Hole) {
  spec changes_half = is_in_first_half(hole, a) != is_in_first_half(hole, b)

  require hole != a and hole != b and not hole.is_between(a, b)

  claim if changes_half { turn(hole, a, b) != 0 } else { laps_the_short_way(hole, a, b) == 0 }
  claim if a.y == hole.y {
    turn(hole, a, b).sign() == sign_of_product(a.x - hole.x, b.y - hole.y)
  }

  claim if b.y == hole.y {
    turn(hole, a, b).sign() == -sign_of_product(b.x - hole.x, a.y - hole.y)
  }
}

// Going from a to c is the same as going by way of b, if they're all on one side of the hole.
proof fn by_way_of(hole: Hole, a: Hole, b: Hole, c: Hole) {
  require hole != a and hole != b and hole != c
  require not hole.is_between(a, b) and not hole.is_between(b, c) and not hole.is_between(a, c)
  require not (turn(hole, a, b) > 0 and turn(hole, b, c) > 0 and turn(hole, c, a) > 0)
  require not (turn(hole, a, b) < 0 and turn(hole, b, c) < 0 and turn(hole, c, a) < 0)
  claim laps_the_short_way(hole, a, b) + laps_the_short_way(hole, b, c)
    == laps_the_short_way(hole, a, c)

  across_the_ray(hole, a, b)
  across_the_ray(hole, b, c)
  across_the_ray(hole, a, c)
  three_directions(hole, a, b, c)
}

// A band that a peg has caught goes round it by way of the tip.
proof fn caught_laps(corner: Corner, a: Hole, b: Hole, c: Hole) {
  require corner.is_leg(a, b) and corner.is_leg(b, c)
  claim Wrap(a, b, c, turn(corner.from, corner.tip, corner.to) > 0).laps
    == laps_the_short_way(b, a, corner.tip) + laps_the_short_way(b, corner.tip, c)
}

proof fn spoke_is_inside(corner: Corner, end: Hole, hole: Hole) {
  require corner.encloses(end) and hole.is_between(end, corner.tip)
  claim corner.encloses(hole)

  side_between(hole, end, corner.tip, corner.from, corner.tip)
  side_between(hole, end, corner.tip, corner.tip, corner.to)
  side_between(hole, end, corner.tip, corner.from, corner.to)
}

proof fn wedge_is_inside(corner: Corner, a: Hole, b: Hole, hole: Hole) {
  require corner.is_leg(a, b) and corner.side_of(a, b, hole) > 0
  require corner.side_of(b, corner.tip, hole) > 0 and corner.side_of(corner.tip, a, hole) > 0
  claim corner.encloses(hole)

  side_inside(hole, a, b, corner.tip, corner.from, corner.tip)
  side_inside(hole, a, b, corner.tip, corner.tip, corner.to)
  side_inside(hole, a, b, corner.tip, corner.from, corner.to)
}

// The laps of a line from a hole on the path to the tip. For the tip itself, it's to the far end.
spec fn laps_onward(corner: Corner, from: Hole, hole: Hole) -> Int {
  laps_the_short_way(hole, from, if hole == corner.tip { corner.to } else { corner.tip })
}

// The laps of a span, and those of the turns at its ends that face the tip.
spec fn span_laps(tip: Hole, a: Hole, b: Hole, hole: Hole) -> Int {
  if hole == a { return laps_the_short_way(a, tip, b) }
  if hole == b { return laps_the_short_way(b, a, tip) }
  laps_the_short_way(hole, a, b)
}

proof fn leg_laps(corner: Corner, a: Hole, b: Hole, hole: Hole) {
  require corner.is_leg(a, b) and corner.misses(hole) and not corner.is_stopped_by(hole, a, b)
  claim span_laps(corner.tip, a, b, hole)
    == laps_onward(corner, a, hole) - laps_onward(corner, b, hole)

  tip = corner.tip
  if hole == a or hole == b { return }
  if hole == tip {
    by_way_of(tip, a, b, corner.to)
  } else {
    prove not hole.is_between(a, tip) by {
      if hole.is_between(a, tip) and a != corner.from {
        spoke_is_inside(corner, a, hole)
        side_between(hole, a, tip, a, b)
      }
    }

    prove not hole.is_between(b, tip) by {
      if hole.is_between(b, tip) and b != corner.to {
        spoke_is_inside(corner, b, hole)
        side_between(hole, b, tip, a, b)
      }
    }

    if corner.side_of(a, b, hole) > 0
        and corner.side_of(b, tip, hole) > 0
        and corner.side_of(tip, a, hole) > 0 {
      wedge_is_inside(corner, a, b, hole)
    }

    by_way_of(hole, a, b, tip)
  }
}

proof fn flat_laps(corner: Corner, hole: Hole) {
  require corner.is_flat() and corner.misses(hole) and not hole.is_between(corner.from, corner.to)
  claim span_laps(corner.tip, corner.from, corner.to, hole)
    == laps_onward(corner, corner.from, hole) - laps_onward(corner, corner.to, hole)

  if hole != corner.from and hole != corner.to and hole != corner.tip {
    by_way_of(hole, corner.from, corner.to, corner.tip)
  }
}

// A corner and the straight line between its ends go the same way round any hole outside them.
pub proof fn straight_laps(corner: Corner, hole: Hole) {
  spec (from, tip, to) = (corner.from, corner.tip, corner.to)

  require hole != tip and corner.misses(hole) and not corner.encloses(hole)
  require from == to or not corner.is_flat()

  claim laps_the_short_way(hole, from, tip)
      + laps_the_short_way(hole, tip, to)
      + (if hole == from { laps_the_short_way(from, to, tip) } else { 0 })
      + (if hole == to { laps_the_short_way(to, tip, from) } else { 0 })
    == laps_the_short_way(hole, from, to)

  if from != to {
    if hole.is_between(from, to) { legs.part_of_a_leg(corner, from, to, hole) }
    leg_laps(corner, from, to, hole)
  }
}

// Adds up the path's spans, as far as the one that leaves the last of these caught pegs.
proof fn path_laps(sweep: Sweep, caught: [Wrap], hole: Hole) {
  spec corner = sweep.corner
  spec path = sweep.path
  spec count = caught.size

  require sweep.is_joined_up() and sweep.is_arch() and sweep.spares(hole) and corner.misses(hole)
  require count <= path.size - 2 and every i, wrap in caught { wrap == sweep.caught(i) }

  claim laps_the_short_way(hole, path[0], path[1])
      + laps_round(caught, hole)
      + (if hole == path[0] { laps_the_short_way(hole, corner.tip, path[1]) } else { 0 })
      + (if hole == path[count + 1] {
        laps_the_short_way(hole, path[count], corner.tip)
      } else {
        0
      })
    == laps_onward(corner, path[0], hole) - laps_onward(corner, path[count + 1], hole)

  if corner.is_flat() {
    flat_laps(corner, hole)
  } else {
    leg_laps(corner, path[count], path[count + 1], hole)
  }

  if count > 0 {
    path_laps(sweep, caught[..count - 1], hole)
    caught_laps(corner, path[count - 1], path[count], path[count + 1])
    prove laps_round(caught, hole)
      == laps_round(caught[..count - 1], hole) + caught[count - 1].laps_round(hole)
  }
}

// The new wraps go round the hole as often as the three that they replace.
pub proof fn same_laps(
  first: Wrap,
  loose: Wrap,
  next: Wrap,
  sweep: Sweep,
  caught: [Wrap],
  hole: Hole,
) {
  spec path = sweep.path

  require first.leads_to(loose) and loose.leads_to(next) and sweep.corner == corner_of(loose)
  require sweep.is_joined_up()
    and sweep.is_arch()
    and sweep.spares(hole)
    and sweep.corner.misses(hole)
  require hole != loose.peg or loose.is_slack()
  require loose.peg != loose.from and loose.peg != loose.to
  require caught.size == path.size - 2 and every i, wrap in caught { wrap == sweep.caught(i) }

  claim first.going_to(path[1]).laps_round(hole)
      + laps_round(caught, hole)
      + next.coming_from(path[path.size - 2]).laps_round(hole)
    == first.laps_round(hole) + loose.laps_round(hole) + next.laps_round(hole)

  path_laps(sweep, caught, hole)
  there_and_back(hole, loose.to, loose.peg)
}

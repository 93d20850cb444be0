// One place where a band goes round a peg.
import ./grid { Hole, turn }

// The band comes from one peg and goes on to another. Those three points don't say which way it
// passes round the middle one, or how many times. So picture a ray that points east from the peg:
// `laps` counts how often the band crosses that clockwise, less how often it crosses the other way.
pub data Wrap { from: Hole, peg: Hole, to: Hole, laps: Int }

// Wraps compare field by field, and listing.stet goes by that to choose which loose corner snaps
// first. So reordering the fields would change how bands snap.
pub Wrap is Ordered

// A wrap that goes round its peg just far enough to press on it.
pub fn Wrap.new(from: Hole, peg: Hole, to: Hole, is_clockwise: Bool) -> Wrap {
  laps = if is_clockwise {
    if is_earlier(peg, from, to) { 0 } else { 1 }
  } else {
    if is_earlier(peg, to, from) { 0 } else { -1 }
  }

  Wrap { from, peg, to, laps }
}

// Whether the span that leaves this wrap is the one that arrives at the next.
pub fn Wrap.leads_to(self, next: Wrap) -> Bool { @to == next.peg and next.from == @peg }

// Whether the span that leaves this wrap runs between these pegs, one way or the other.
pub fn Wrap.joins(self, a: Hole, b: Hole) -> Bool {
  (@peg == a and @to == b) or (@peg == b and @to == a)
}

pub fn Wrap.is_clockwise(self) -> Bool {
  if @laps == 0 { is_earlier(@peg, @from, @to) } else { @laps > 0 }
}

// A band that takes the short way round isn't pressing on the peg, and will lift off it.
pub fn Wrap.is_slack(self) -> Bool {
  not @peg.is_between(@from, @to) and @laps == laps_the_short_way(@peg, @from, @to)
}

// Whether the band goes so far round the peg that its two arms cross.
pub fn Wrap.crosses_itself(self) -> Bool {
  match @laps {
    0 => false
    1 => is_earlier(@peg, @from, @to)
    -1 => is_earlier(@peg, @to, @from)
    else => true
  }
}

// The same wrap, followed the other way.
pub fn Wrap.turned_back(self) -> Wrap { Wrap { from: @to, peg: @peg, to: @from, laps: -@laps } }

// How far the band bends to the right here, in half turns, with the direction of each arm rounded
// down to east or west. A span is rounded alike at both ends, so the total for a loop is exact.
pub fn Wrap.half_turns(self) -> Int {
  round_peg = 2 * @laps + Int(is_in_first_half(@peg, @from)) - Int(is_in_first_half(@peg, @to))

  // A band that runs straight past a peg is already half way round it.
  round_peg - Int(@is_clockwise()) + Int(@turned_back().is_clockwise())
}

// The same wrap, after the arm that arrives has swung round to come from another peg.
pub fn Wrap.coming_from(self, from: Hole) -> Wrap {
  Wrap { ..self, from, laps: @laps + laps_the_short_way(@peg, from, @from) }
}

// The same wrap, after the arm that leaves has swung round to go to another peg.
pub fn Wrap.going_to(self, to: Hole) -> Wrap {
  Wrap { ..self, to, laps: @laps + laps_the_short_way(@peg, @to, to) }
}

// Two wraps of one peg become one when the hairpin between them has drawn back.
pub fn Wrap.joined_to(self, next: Wrap) -> Wrap {
  Wrap { ..next, from: @from, laps: @laps + next.laps }
}

// How often this wrap, and the span that leaves it, cross the ray that points east from any hole.
pub spec fn Wrap.laps_round(self, hole: Hole) -> Int {
  laps_the_short_way(hole, @peg, @to) + if hole == @peg { @laps } else { 0 }
}

// What a straight line adds to the laps round the center: 1 if it crosses the center's ray
// clockwise, and -1 if it crosses the other way.
pub fn laps_the_short_way(center: Hole, from: Hole, to: Hole) -> Int {
  side = turn(center, from, to)
  if side > 0 and is_earlier(center, to, from) { return 1 }
  if side < 0 and is_earlier(center, from, to) { return -1 }
  0
}

// Whether a clock's hand at `center`, which starts by pointing east, reaches a before b.
pub fn is_earlier(center: Hole, a: Hole, b: Hole) -> Bool {
  if is_in_first_half(center, a) == is_in_first_half(center, b) {
    turn(center, a, b) > 0
  } else {
    is_in_first_half(center, a)
  }
}

pub fn is_in_first_half(center: Hole, hole: Hole) -> Bool {
  hole.y > center.y or (hole.y == center.y and hole.x > center.x)
}

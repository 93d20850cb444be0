// Which strand lies on which side, where a band runs between the same two pegs more than once.
import ./grid { Hole, turn }
import ./listing { listings, starting_at, turned_back }
import ./wrap { Wrap, is_earlier }

// Of the strands that share this wrap's span, finds the one that a hook to the peg has to take. If
// none faces the peg, it's the first, so that a span always stands for one hook.
pub fn facing(wraps: [Wrap], wrap: Wrap, peg: Hole) -> Int {
  first =
    wraps.find_where(other => other.joins(wrap.peg, wrap.to)) else panic("it has no such span")
  (from, to) = (wraps[first].peg, wraps[first].to)
  outermost(wraps, from, to, turn(from, to, peg) < 0) else first
}

// Finds the strand between these pegs that has no other to one side of it, as seen on the way from
// `from` to `to`. The result is the position of the wrap that it leaves, whichever way it runs.
// There's none if the strands change sides between the two pegs.
pub fn outermost(wraps: [Wrap], from: Hole, to: Hole, is_on_left: Bool) -> Int? {
  claim if result is some(index) { 0 <= index < wraps.size }

  is_single = wraps.count(wrap => wrap.joins(from, to)) == 1
  for index, wrap in wraps {
    if not wrap.joins(from, to) { continue }
    if is_single { return index }
    ahead = starting_at(wraps, index + 1)
    is_own_left = is_on_left == (wrap.peg == from)
    if stays_outside(ahead, is_own_left) and stays_outside(turned_back(ahead), not is_own_left) {
      return index
    }
  }

  none
}

// Whether no strand that comes to the route's first peg along the same span parts from it to that
// side.
fn stays_outside(route: [Wrap], is_on_left: Bool) -> Bool {
  beside = listings(route, wrap => wrap.from == route[0].from and wrap.peg == route[0].peg)
  not beside.any(other => if is_on_left {
    parts_left(other, route)
  } else {
    parts_left(route, other)
  })
}

// Follows two routes that start side by side, and says whether the first is on the left where they
// part. A clockwise wrap passes left of its peg. If both pass on one side, the one that goes less
// far round is further from the peg.
fn parts_left(route: [Wrap], other: [Wrap]) -> Bool {
  for i, wrap in route {
    beside = other[i]
    if wrap == beside { continue }
    if wrap.is_clockwise() != beside.is_clockwise() { return wrap.is_clockwise() }
    if wrap.laps != beside.laps { return wrap.laps < beside.laps }
    return is_earlier(wrap.peg, wrap.to, beside.to)
  }

  false
}

// The same band, listed from any of its pegs or either way round.
//
// A band is a loop, but its list of wraps has a start and a direction. A player can see neither, so
// neither may decide what a move does. This has the ways to relist a band, and says which is used.
import ./grid { Hole }
import ./shape { is_relisting, is_reversal }
import ./wrap { Wrap }

// The same loop, listed from another of its wraps.
pub fn starting_at(wraps: [Wrap], index: Int) -> List<Wrap> {
  claim is_relisting(result, wraps)

  wraps[index..] + wraps[..index]
}

// The same loop, followed the other way.
pub fn turned_back(wraps: [Wrap]) -> List<Wrap> {
  claim is_reversal(result, wraps)

  wraps.reversed().map(wrap => wrap.turned_back())
}

// Each listing of the loop, whichever way it runs, whose first wrap is one that's wanted.
pub fn listings(wraps: [Wrap], is_wanted: fn(Wrap) -> Bool) -> List<List<Wrap>> {
  var found = List<List<Wrap>>()
  both_ways: List<List<Wrap>> = [wraps, turned_back(wraps)]
  for way in both_ways {
    for index, wrap in way {
      if is_wanted(wrap) { found.push(starting_at(way, index)) }
    }
  }

  found
}

// Whether the lists are equal, or one is the other turned back. It doesn't try other starts.
pub fn match_either_way(wraps: [Wrap], other: [Wrap]) -> Bool {
  other == wraps or other == turned_back(wraps)
}

// The wraps, listed from a start that depends on the band's shape and not on how it got there. If a
// band visits a peg or a span twice, this settles which visit a move deals with first.
//
// It's the greatest of the listings that run this way. Wraps compare by the peg that they come
// from, and holes by column and then row, so the list starts just after the rightmost peg.
pub fn in_order(wraps: [Wrap]) -> List<Wrap> {
  claim any index in 0..=wraps.size { result == starting_at(wraps, index) }
  claim is_relisting(result, wraps)
  claim every wrap in wraps { not is_further_right(wrap.from, result[0].from) }

  var start = 0
  for index, wrap in wraps {
    invariant every earlier in wraps[..index] {
      not is_further_right(earlier.from, wraps[start].from)
    }

    if index == 0 or wrap < wraps[start] { continue }
    if wrap > wraps[start] or starting_at(wraps, index) > starting_at(wraps, start) {
      start = index
    }
  }

  starting_at(wraps, start)
}

// Of two holes in one column, the lower counts as further right.
spec fn is_further_right(hole: Hole, other: Hole) -> Bool {
  hole.x > other.x or (hole.x == other.x and hole.y > other.y)
}

// The wraps in the order that a snap follows them, and whether that's backward. It's clockwise, so
// that it makes no difference which way the band was strung. A band may bend as far one way as the
// other, as a figure of eight does. Then the greater listing is taken, which is the one that goes
// from the rightmost peg to its neighbor that's further right.
pub fn as_followed(wraps: [Wrap]) -> (List<Wrap>, Bool) {
  turning = wraps.sum(wrap => wrap.half_turns())
  if turning > 0 { return (in_order(wraps), false) }
  (ahead, back) = (in_order(wraps), in_order(turned_back(wraps)))
  if turning < 0 or back > ahead { (back, true) } else { (ahead, false) }
}

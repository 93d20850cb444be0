// The words in which claims describe a band, given its wraps.
import ./grid { Hole, distance }
import ./wrap { Wrap }

// The wraps join up. Only a band that hangs on a single peg has a span that goes nowhere.
pub spec fn is_loop(wraps: [Wrap]) -> Bool {
  (every i in 1..wraps.size { wraps[i - 1].leads_to(wraps[i]) })
    and (wraps.size == 0 or wraps[wraps.size - 1].leads_to(wraps[0]))
    and (wraps.size == 1 or every wrap in wraps { wrap.peg != wrap.to })
}

// No span runs through the hole, though one may end there.
pub spec fn misses(wraps: [Wrap], hole: Hole) -> Bool {
  every wrap in wraps { not hole.is_between(wrap.peg, wrap.to) }
}

pub spec fn is_strung(wraps: [Wrap], pegs: [Hole]) -> Bool {
  is_loop(wraps) and every peg in pegs { misses(wraps, peg) }
}

pub spec fn length_of(wraps: [Wrap]) -> Int { wraps.sum(wrap => distance(wrap.peg, wrap.to)) }

// How many times the band goes clockwise round the hole, less how many times it goes the other way.
// A stretch of band that passed through the hole would change this by one.
pub spec fn laps_round(wraps: [Wrap], hole: Hole) -> Int {
  wraps.sum(wrap => wrap.laps_round(hole))
}

// The hole is still clear of the band's spans, and on the same side of them.
pub spec fn stays_aside(before: [Wrap], after: [Wrap], hole: Hole) -> Bool {
  misses(after, hole) and laps_round(after, hole) == laps_round(before, hole)
}

// What stays true of a band, wherever its list starts.
pub spec fn is_relisting(listed: [Wrap], wraps: [Wrap]) -> Bool {
  is_permutation(listed, wraps)
    and listed.size == wraps.size
    and length_of(listed) == length_of(wraps)
    and (if is_loop(wraps) { is_loop(listed) })
    and (every hole: Hole { laps_round(listed, hole) == laps_round(wraps, hole) })
    and every hole: Hole {
      if misses(wraps, hole) { misses(listed, hole) }
    }
}

pub spec fn is_reversal(back: [Wrap], wraps: [Wrap]) -> Bool {
  back.size == wraps.size
    and every i, wrap in back { wrap == wraps[wraps.size - 1 - i].turned_back() }
}

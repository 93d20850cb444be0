// Why a band is still one loop, round the same pegs, after a corner's path is spliced into it.
import ../band { corner_of }
import ../grid { Hole, distance }
import ../shape { is_loop, is_strung, laps_round, length_of, misses }
import ../sweep { Sweep }
import ../wrap { Wrap }
import ./laps
import ./legs
import ./lengths
import ./lines

// The sweep is that of the second wrap.
pub spec fn lets_go(wraps: [Wrap], sweep: Sweep) -> Bool {
  wraps.size > 0
    and is_loop(wraps)
    and sweep.corner == corner_of(wraps[1 % wraps.size])
    and sweep.is_joined_up()
    and sweep.is_arch()
}

// The hole is off the band, isn't swept, and isn't where a peg was pulled from under the corner.
pub spec fn stays_put(wraps: [Wrap], sweep: Sweep, hole: Hole) -> Bool {
  wraps.size > 0
    and misses(wraps, hole)
    and sweep.spares(hole)
    and (hole != sweep.corner.tip or wraps[1 % wraps.size].is_slack())
}

// No peg stands on the arms of a loose corner, or between the ends of one that's flat.
pub proof fn nothing_is_in_line(wraps: [Wrap], pegs: [Hole], loose: Wrap) {
  spec corner = corner_of(loose)

  require wraps.size > 0 and is_strung(wraps, pegs) and loose == wraps[1 % wraps.size]
  require loose.is_slack() or not pegs.has(loose.peg)

  claim every peg in pegs {
    not (corner.is_flat() and peg.is_between(loose.from, loose.to))
  } by {
    prove wraps[0].leads_to(loose) and misses(wraps, peg)
    lines.in_line(peg, loose.from, loose.peg, loose.to)
  }
}

// `after` is the band with the path in place of its second wrap.
spec fn is_spliced(after: [Wrap], wraps: [Wrap], sweep: Sweep) -> Bool {
  last = sweep.path.size - 1
  wraps.size >= 3
    and last >= 1
    and after.size == wraps.size + last - 2
    and wraps[0].going_to(sweep.path[1]) returns _
    and after[0] == wraps[0].going_to(sweep.path[1])
    and (every i in 1..last { after[i] == sweep.caught(i - 1) })
    and wraps[2].coming_from(sweep.path[last - 1]) returns _
    and after[last] == wraps[2].coming_from(sweep.path[last - 1])
    and after[last + 1..] == wraps[3..]
}

pub proof fn splice_joins_up(after: [Wrap], wraps: [Wrap], sweep: Sweep) {
  require lets_go(wraps, sweep) and is_spliced(after, wraps, sweep)
  claim is_loop(after)
  claim every hole: Hole {
    if misses(wraps, hole) and sweep.misses(hole) { misses(after, hole) }
  }

  last = sweep.path.size - 1
  prove every i in 0..last {
    after[i].peg == sweep.path[i] and after[i].to == sweep.path[i + 1]
  }

  prove every i in 1..=last {
    after[i].from == sweep.path[i - 1] and after[i].peg == sweep.path[i]
  }

  prove every i in last..after.size {
    after[i].peg == wraps[i - last + 2].peg and after[i].to == wraps[i - last + 2].to
  }
}

pub proof fn splice_keeps_laps(after: [Wrap], wraps: [Wrap], sweep: Sweep) {
  require lets_go(wraps, sweep) and is_spliced(after, wraps, sweep)
  claim every hole: Hole {
    if stays_put(wraps, sweep, hole) { laps_round(after, hole) == laps_round(wraps, hole) }
  } by {
    last = sweep.path.size - 1
    prove wraps[0].leads_to(wraps[1]) and wraps[1].leads_to(wraps[2])
    prove sweep.corner.misses(hole)
    laps.same_laps(wraps[0], wraps[1], wraps[2], sweep, after[1..last], hole)
    prove wraps == [wraps[0], wraps[1], wraps[2]] + wraps[3..]
    prove after == [after[0]] + after[1..last] + [after[last]] + wraps[3..]
    prove laps_round(wraps, hole)
      == wraps[0].laps_round(hole)
        + wraps[1].laps_round(hole)
        + wraps[2].laps_round(hole)
        + laps_round(wraps[3..], hole)
    prove laps_round(after, hole)
      == after[0].laps_round(hole)
        + laps_round(after[1..last], hole)
        + after[last].laps_round(hole)
        + laps_round(wraps[3..], hole)
  }
}

// A hairpin adds no laps round any hole but its own peg's.
pub proof fn hairpin_has_no_laps(wraps: [Wrap], sweep: Sweep) {
  require lets_go(wraps, sweep) and wraps.size >= 2 and sweep.path.size == 1
  claim every hole: Hole {
    if stays_put(wraps, sweep, hole) {
      wraps[0].laps_round(hole) + wraps[1].laps_round(hole)
        == if hole == wraps[0].peg { wraps[0].laps } else { 0 }
    }
  }
}

// A hole that the band goes past, or lands across, is in the swept area.
pub proof fn unswept_holes_stay_put(wraps: [Wrap], sweep: Sweep) {
  require lets_go(wraps, sweep)
  claim every hole: Hole {
    if misses(wraps, hole)
        and not sweep.covers(hole)
        and (hole != sweep.corner.tip or wraps[1 % wraps.size].is_slack()) {
      stays_put(wraps, sweep, hole) and sweep.misses(hole)
    }
  } by {
    corner = sweep.corner
    prove wraps[0].leads_to(wraps[1 % wraps.size])
    prove corner.misses(hole)
    lines.in_line(hole, corner.from, corner.tip, corner.to)
    prove every i in 1..sweep.path.size {
      not hole.is_between(sweep.path[i - 1], sweep.path[i])
    } by {
      if not corner.is_flat() {
        legs.part_of_a_leg(corner, sweep.path[i - 1], sweep.path[i], hole)
      }
    }
  }
}

pub proof fn splice_is_shorter(after: [Wrap], wraps: [Wrap], sweep: Sweep) {
  require lets_go(wraps, sweep) and is_spliced(after, wraps, sweep)
  claim length_of(after) <= length_of(wraps)

  last = sweep.path.size - 1
  lengths.arch_is_shorter(sweep, after[1..last])
  prove after == [after[0]] + after[1..last] + [after[last]] + wraps[3..]
  prove length_of(wraps)
    == distance(wraps[0].peg, wraps[0].to)
      + distance(wraps[1].peg, wraps[1].to)
      + distance(wraps[2].peg, wraps[2].to)
      + length_of(wraps[3..])
  prove length_of(after)
    == distance(after[0].peg, after[0].to)
      + length_of(after[1..last])
      + distance(after[last].peg, after[last].to)
      + length_of(wraps[3..])
}

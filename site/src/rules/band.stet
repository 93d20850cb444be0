// A rubber band, as the pegs that it goes round, and how it draws tight.
import ./grid { Hole, distance, turn }
import ./listing { as_followed, starting_at, turned_back }
import ./proofs/splices { stays_put }
import ./proofs/ways
import ./shape { is_loop, is_strung, laps_round, length_of, misses, stays_aside }
import ./sweep { Corner, Sweep }
import ./wrap { Wrap }

// The wraps form a loop. A band with one wrap hangs on that peg, and a band with none has dropped
// off the board. `limit` is the length that it can be stretched to.
pub data Band { wraps: List<Wrap>, limit: Int }

// One step in drawing tight: the band as it was, whose second wrap then let go.
pub data Slip { before: List<Wrap>, sweep: Sweep }

// A band that has drawn tight, and the steps by which it did. If `is_backward`, those run the other
// way round from the band's own list.
pub data Snap { band: Band, slips: List<Slip>, is_backward: Bool = false }

// Whether the span that leaves this wrap is one that the snap laid down.
pub fn Snap.has_moved(self, wrap: Wrap) -> Bool {
  first = @slips.first() else return false
  span = if @is_backward { (wrap.to, wrap.peg) } else { (wrap.peg, wrap.to) }
  not first.before.any(other => (other.peg, other.to) == span)
}

pub spec fn Snap.covers(self, hole: Hole) -> Bool { @slips.any(slip => slip.sweep.covers(hole)) }

// A band that visits these pegs in order. It passes clockwise round any where it doesn't bend.
pub fn Band.around(pegs: [Hole], limit: Int) -> Band {
  wraps = List.filled_by(pegs.size, i => {
    from = pegs[(i - 1).floor_mod(pegs.size)]
    to = pegs[(i + 1) % pegs.size]
    Wrap(from, pegs[i], to, turn(from, pegs[i], to) >= 0)
  })

  Band { wraps, limit }
}

pub fn Band.length(self) -> Int {
  claim result == length_of(@wraps)

  @wraps.sum(wrap => distance(wrap.peg, wrap.to))
}

pub fn Band.leans_on(self, peg: Hole) -> Bool { @wraps.any(wrap => wrap.peg == peg) }

pub fn Band.turned_back(self) -> Band { Band { wraps: turned_back(@wraps), limit: @limit } }

// Every bend in the band presses on one of these pegs.
pub fn Band.is_tight_on(self, pegs: [Hole]) -> Bool { @wraps.all(wrap => is_held(wrap, pegs)) }

fn is_held(wrap: Wrap, pegs: [Hole]) -> Bool { pegs.has(wrap.peg) and not wrap.is_slack() }

pub spec fn keeps_laps(before: Band, after: Band, pegs: [Hole]) -> Bool {
  every peg in pegs {
    laps_round(after.wraps, peg) == laps_round(before.wraps, peg)
  }
}

// No part of the band is over the hole.
spec fn is_off(wraps: [Wrap], hole: Hole) -> Bool {
  misses(wraps, hole) and not wraps.any(wrap => wrap.peg == hole)
}

pub fn Band.is_strung_on(self, pegs: [Hole]) -> Bool {
  claim result == is_strung(@wraps, pegs)

  for i, wrap in @wraps {
    if not wrap.leads_to(@wraps.get(i + 1) else @wraps[0]) { return false }
    if @wraps.size > 1 and wrap.peg == wrap.to { return false }
    if pegs.any(peg => peg.is_between(wrap.peg, wrap.to)) { return false }
  }

  true
}

// Draws the band tight against the standing pegs.
pub fn Band.snap(self, pegs: [Hole]) -> Snap {
  proved require is_strung(@wraps, pegs)
  claim is_strung(result.band.wraps, pegs)
  claim length_of(result.band.wraps) <= length_of(@wraps)
  claim result.band.is_tight_on(pegs) and result.band.limit == @limit
  claim every slip in result.slips { slip.sweep.is_clear_of(pegs) }
  claim keeps_laps(self, result.band, pegs)
  claim if @is_tight_on(pegs) { result.band == self and result.slips.is_empty() }

  // The band can't get across a hole, or come to lie over it, without sweeping it.
  claim every hole: Hole {
    if is_off(@wraps, hole) and not result.covers(hole) {
      stays_aside(@wraps, result.band.wraps, hole)
    }
  }

  // The steps depend on nothing but the band as it's followed.
  claim @is_tight_on(pegs) or result.slips == drawn_tight(as_followed(@wraps).0, pegs).1

  if @is_tight_on(pegs) { return Snap { band: self, slips: [] } }
  proof ways.lies_the_same(turned_back(@wraps), @wraps)
  (start, is_backward) = as_followed(@wraps)
  prove every hole: Hole {
    if is_off(@wraps, hole) { is_off(start, hole) }
  }

  (tight, slips) = drawn_tight(start, pegs)
  proof ways.lies_the_same(turned_back(tight), tight)

  // The band goes on running its own way, since a link's hooks name their spans by that.
  wraps = if is_backward { turned_back(tight) } else { tight }
  Snap { band: Band { wraps, limit: @limit }, slips, is_backward }
}

// Lets one corner go at a time. That can drag the band off the next peg, and then that corner goes
// too.
fn drawn_tight(start: [Wrap], pegs: [Hole]) -> (List<Wrap>, List<Slip>) {
  proved require is_strung(start, pegs)
  claim is_strung(result.0, pegs) and length_of(result.0) <= length_of(start)
  claim every wrap in result.0 { is_held(wrap, pegs) }
  claim every slip in result.1 { slip.sweep.is_clear_of(pegs) }
  claim every peg in pegs { laps_round(result.0, peg) == laps_round(start, peg) }
  claim every hole: Hole {
    if is_off(start, hole) and not result.1.any(slip => slip.sweep.covers(hole)) {
      stays_aside(start, result.0, hole)
    }
  }

  var wraps: List<Wrap> = start, slips = List<Slip>()
  while next_to_slip(wraps, pegs) is some(index) {
    invariant is_strung(wraps, pegs) and length_of(wraps) <= length_of(start)

    // No slip takes the band through a standing peg, or past a hole that it doesn't sweep.
    invariant every peg in pegs { laps_round(wraps, peg) == laps_round(start, peg) }
    invariant every wrap in wraps {
      pegs.has(wrap.peg) or start.any(other => other.peg == wrap.peg)
    }

    invariant every hole: Hole {
      if is_off(start, hole) and not slips.any(slip => slip.sweep.covers(hole)) {
        stays_aside(start, wraps, hole)
      }
    }

    before = starting_at(wraps, (index - 1).floor_mod(wraps.size))
    loose = before[1 % before.size]
    prove loose == wraps[index]
    proof splices.nothing_is_in_line(before, pegs, loose)
    sweep = corner_of(loose).release(pegs)
    prove every peg in pegs { stays_put(before, sweep, peg) }
    prove every peg in pegs { sweep.misses(peg) }
    proof splices.unswept_holes_stay_put(before, sweep)
    prove every wrap in before {
      pegs.has(wrap.peg) or start.any(other => other.peg == wrap.peg)
    }

    wraps = rerouted(before, sweep)
    slips.push(Slip { before, sweep })
  }

  (wraps, slips)
}

pub fn corner_of(wrap: Wrap) -> Corner { Corner { from: wrap.from, tip: wrap.peg, to: wrap.to } }

// The corners that have lost their peg go first, since they're what sets the others moving.
fn next_to_slip(wraps: [Wrap], pegs: [Hole]) -> Int? {
  if wraps.find_where(wrap => not pegs.has(wrap.peg)) is some(index) { return index }
  wraps.find_where(wrap => wrap.is_slack())
}

// Replaces the second wrap with the sweep's path.
fn rerouted(wraps: [Wrap], sweep: Sweep) -> List<Wrap> {
  proved require splices.lets_go(wraps, sweep)
  claim is_loop(result) and length_of(result) <= length_of(wraps)
  claim every wrap in result {
    sweep.path.has(wrap.peg) or wraps.any(other => other.peg == wrap.peg)
  }

  claim every hole: Hole {
    if misses(wraps, hole) and sweep.misses(hole) { misses(result, hole) }
  }

  claim every hole: Hole {
    if stays_put(wraps, sweep, hole) { laps_round(result, hole) == laps_round(wraps, hole) }
  }

  if wraps.size == 1 { return [] }
  first = wraps[0]
  path = sweep.path
  if path.size == 1 {
    proof splices.hairpin_has_no_laps(wraps, sweep)
    if wraps.size == 2 { return [Wrap { ..first, from: first.peg, to: first.peg }] }
    prove wraps == [first, wraps[1], wraps[2]] + wraps[3..]
    return [first.joined_to(wraps[2])] + wraps[3..]
  }

  caught = List.filled_by(path.size - 2, i => sweep.caught(i))
  after =
    [first.going_to(path[1])] + caught + [wraps[2].coming_from(path[path.size - 2])] + wraps[3..]
  proof splices.splice_joins_up(after, wraps, sweep)
  proof splices.splice_keeps_laps(after, wraps, sweep)
  proof splices.splice_is_shorter(after, wraps, sweep)
  after
}

// Stretching a band over one more peg.
import ./band { Band }
import ./grid { Hole, turn }
import ./listing { in_order, starting_at }
import ./proofs/laps
import ./shape { is_loop, is_strung, laps_round, misses }
import ./strands
import ./sweep { Corner }
import ./wrap { Wrap }

// A band, by its place in the board's list, the span of it that's picked up, and the peg to hook.
pub data Hook { band: Int, from: Hole, to: Hole, peg: Hole }

pub type HookRefusal =
  | no_span
  | not_spare
  | blocked(by: Hole)
  | no_hold
  | tangled
  | too_long(length: Int)

// The band is lifted over the top of the one peg, and can't be drawn across any other.
pub fn hooked(band: Band, hook: Hook, pegs: [Hole]) -> Band {
  proved require is_strung(band.wraps, pegs) and not band.leans_on(hook.peg)
  claim if succeeds { is_strung(result.wraps, pegs) }
  claim if succeeds { result.length() <= band.limit and result.limit == band.limit }
  claim if succeeds { result.is_tight_on(pegs) and result.leans_on(hook.peg) }
  claim if succeeds {
    every peg in pegs { not hook.passes_over(peg) }
  }

  claim if succeeds {
    every peg in pegs {
      peg == hook.peg or laps_round(result.wraps, peg) == laps_round(band.wraps, peg)
    }
  }

  if not band.wraps.any(wrap => hook.picks_up(wrap)) { fail HookRefusal.no_span }
  if band.wraps.size > 1 and turn(hook.from, hook.peg, hook.to) == 0 { fail HookRefusal.no_hold }
  if pegs.first_where(peg => hook.passes_over(peg)) is some(peg) { fail HookRefusal.blocked(peg) }
  listed = in_order(band.wraps)
  index = hook.facing_strand(listed) else fail HookRefusal.tangled
  if not hook.picks_up(listed[index]) { fail HookRefusal.tangled }
  prove is_strung(listed, pegs)
  picked = starting_at(listed, index)
  prove is_strung(picked, pegs)
  wraps = stretched(picked, hook)
  prove every peg in pegs {
    peg == hook.peg or laps_round(wraps, peg) == laps_round(band.wraps, peg)
  }

  if is_tangled(wraps, hook) { fail HookRefusal.tangled }

  // The stretch may lift the band off the pegs at either end of the span.
  settled = Band { wraps, limit: band.limit }.snap(pegs).band
  if not settled.leans_on(hook.peg) { fail HookRefusal.no_hold }
  if settled.length() > band.limit { fail HookRefusal.too_long(settled.length()) }
  settled
}

// Whether the hook takes the span that leaves this wrap.
fn Hook.picks_up(self, wrap: Wrap) -> Bool { wrap.peg == @from and wrap.to == @to }

// Where a band runs along the span more than once, only the strand that faces the peg can be drawn
// out to it without crossing the others.
fn Hook.facing_strand(self, wraps: [Wrap]) -> Int? {
  strands.outermost(wraps, @from, @to, turn(@from, @to, @peg) < 0)
}

// Whether the span would reach this hole as it's drawn out to the peg.
pub fn Hook.passes_over(self, hole: Hole) -> Bool {
  Corner { from: @from, tip: @peg, to: @to }.encloses(hole)
    or hole.is_between(@from, @peg)
    or hole.is_between(@peg, @to)
}

// Puts the hook's peg between the first two wraps.
fn stretched(wraps: [Wrap], hook: Hook) -> List<Wrap> {
  proved require is_loop(wraps) and wraps.size > 0 and hook.picks_up(wraps[0])
  proved require hook.peg != hook.from and hook.peg != hook.to
  proved require wraps.size == 1 or turn(hook.from, hook.peg, hook.to) != 0
  claim is_loop(result)
  claim every hole: Hole {
    if misses(wraps, hole) and not hook.passes_over(hole) { misses(result, hole) }
  }

  claim every hole: Hole {
    hole == hook.peg
      or hook.passes_over(hole)
      or laps_round(result, hole) == laps_round(wraps, hole)
  } by {
    laps.straight_laps(Corner { from: hook.from, tip: hook.peg, to: hook.to }, hole)
    if wraps.size > 1 {
      prove wraps == [wraps[0], wraps[1]] + wraps[2..]
      prove laps_round(wraps, hole)
        == wraps[0].laps_round(hole) + wraps[1].laps_round(hole) + laps_round(wraps[2..], hole)
      prove laps_round(result, hole)
        == result[0].laps_round(hole)
          + result[1].laps_round(hole)
          + result[2].laps_round(hole)
          + laps_round(wraps[2..], hole)
    }
  }

  Hook { from, to, peg, .. } = hook
  if wraps is [ring] {
    return [Wrap { ..ring, from: peg, to: peg }, Wrap(from, peg, to, ring.is_clockwise())]
  }

  added = Wrap(from, peg, to, turn(from, peg, to) > 0)
  [wraps[0].going_to(peg), added, wraps[1].coming_from(peg)] + wraps[2..]
}

// Whether the new corner would lie across another part of its own band.
fn is_tangled(wraps: [Wrap], hook: Hook) -> Bool {
  wraps.any(wrap => {
    is_beside = wrap.to == hook.peg or wrap.from == hook.peg
    (is_beside and wrap.crosses_itself())
      or spans_cross(wrap.peg, wrap.to, hook.from, hook.peg)
      or spans_cross(wrap.peg, wrap.to, hook.peg, hook.to)
  })
}

fn spans_cross(a: Hole, b: Hole, c: Hole, d: Hole) -> Bool {
  turn(a, b, c) * turn(a, b, d) < 0 and turn(c, d, a) * turn(c, d, b) < 0
}

// A rubber band, as the pegs that it goes round, and how it draws tight.
import ./grid { Hole, distance, turn }
import ./sweep { Corner, Sweep }
import ./wrap { Wrap }

// The wraps form a loop. A band with one wrap hangs on that peg, and a band with none has dropped
// off the board. `limit` is the length that it can be stretched to.
pub data Band { wraps: List<Wrap>, limit: Int }

// One step in drawing tight: the band as it was, whose second wrap then let go.
pub data Slip { before: List<Wrap>, sweep: Sweep }

// A band that has drawn tight, and the steps by which it did.
pub data Snap { band: Band, slips: List<Slip> }

// Whether the span that leaves this wrap is one that the snap laid down.
pub fn Snap.has_moved(self, wrap: Wrap) -> Bool {
  first = @slips.first() else return false
  not first.before.any(other => other.peg == wrap.peg and other.to == wrap.to)
}

// A band that visits these pegs in order. It passes clockwise round any where it doesn't bend.
pub fn Band.around(pegs: [Hole], limit: Int) -> Band {
  wraps = List.filled_by(pegs.size, i => {
    from = pegs[(i - 1).floor_mod(pegs.size)]
    to = pegs[(i + 1) % pegs.size]
    Wrap(from, pegs[i], to, turn(from, pegs[i], to) >= 0)
  })

  Band { wraps, limit }
}

pub fn Band.length(self) -> Int { @wraps.sum(wrap => distance(wrap.peg, wrap.to)) }

pub fn Band.leans_on(self, peg: Hole) -> Bool { @wraps.any(wrap => wrap.peg == peg) }

// The wraps, listed from a start that depends on the band's shape and not on how it got there. If a
// band visits a peg or a span twice, this settles which visit a move deals with first.
pub fn Band.in_order(self) -> List<Wrap> {
  greatest = @wraps.max() else return []
  var best = List<Wrap>()
  for index, wrap in @wraps {
    if wrap != greatest { continue }
    listing = starting_at(@wraps, index)
    if best.is_empty() or listing > best { best = listing }
  }

  best
}

// Every bend in the band presses on one of these pegs.
pub fn Band.is_tight_on(self, pegs: [Hole]) -> Bool { @wraps.all(wrap => is_held(wrap, pegs)) }

fn is_held(wrap: Wrap, pegs: [Hole]) -> Bool { pegs.has(wrap.peg) and not wrap.is_slack() }

// Draws the band tight against the standing pegs, one corner at a time. Letting one corner go can
// drag the band off the next peg, and then that corner goes too.
pub fn Band.snap(self, pegs: [Hole]) -> Snap {
  claim result.band.is_tight_on(pegs) and result.band.limit == @limit
  claim every slip in result.slips { slip.sweep.is_clear_of(pegs) }
  claim if @is_tight_on(pegs) { result.band == self and result.slips.is_empty() }

  if @is_tight_on(pegs) { return Snap { band: self, slips: [] } }
  var wraps = @in_order(), slips = List<Slip>()
  while next_to_slip(wraps, pegs) is some(index) {
    before = starting_at(wraps, (index - 1).floor_mod(wraps.size))
    loose = wraps[index]
    sweep = Corner { from: loose.from, tip: loose.peg, to: loose.to }.release(pegs)
    wraps = rerouted(before, sweep)
    slips.push(Slip { before, sweep })
  }

  Snap { band: Band { wraps, limit: @limit }, slips }
}

// The corners that have lost their peg go first, since they're what sets the others moving.
fn next_to_slip(wraps: [Wrap], pegs: [Hole]) -> Int? {
  if wraps.find_where(wrap => not pegs.has(wrap.peg)) is some(index) { return index }
  wraps.find_where(wrap => wrap.is_slack())
}

pub fn starting_at(wraps: [Wrap], index: Int) -> List<Wrap> { wraps[index..] + wraps[..index] }

// Replaces the second wrap with the sweep's path.
fn rerouted(wraps: [Wrap], sweep: Sweep) -> List<Wrap> {
  if wraps.size == 1 { return [] }
  first = wraps[0]
  if wraps.size == 2 { return [Wrap { ..first, from: first.peg, to: first.peg }] }
  path = sweep.path
  if path.size == 1 { return [first.joined_to(wraps[2])] + wraps[3..] }

  // A peg that catches the band is on the inside of the same bend as the corner was.
  is_clockwise = turn(sweep.corner.from, sweep.corner.tip, sweep.corner.to) > 0
  caught = List.filled_by(path.size - 2, i => Wrap(path[i], path[i + 1], path[i + 2], is_clockwise))
  [first.going_to(path[1])] + caught + [wraps[2].coming_from(path[path.size - 2])] + wraps[3..]
}

// A second account of bands, for tests to compare with the rules. It lays each band out in floats,
// round pegs that have a small width, and follows the curve. It knows nothing of how bands snap.
import math { pi, tau }
import random { Rng }
import ./band { Band, Slip }
import ./grid { Hole, Step, all_holes, distance, turn }
import ./wrap { Wrap }

const peg_radius = 0.001

// A band that wanders from peg to peg at random, and may cross itself. It often comes back to a peg
// or a span, and passes either side of a peg where it doesn't bend.
pub fn tangle(edit rng: Rng, pegs: [Hole]) -> Band {
  var corners = rng.sample(pegs, rng.between(2, pegs.size))
  if rng.chance(0.5) {
    for _ in 0..rng.between(1, 4) { corners.push(corners[rng.below(corners.size)]) }
  }

  var band = band_through(corners, pegs)
  for edit wrap in band.wraps {
    if turn(wrap.from, wrap.peg, wrap.to) == 0 {
      wrap = Wrap(wrap.from, wrap.peg, wrap.to, rng.chance(0.5))
    }
  }

  band
}

// A band that goes once round the middle of its corners, with dents but no crossings. Pegs that
// are all in line have no middle, so there it runs along one side of them and back along the other.
pub fn untangled(edit rng: Rng, pegs: [Hole]) -> Band {
  if pegs.all(peg => turn(pegs[0], pegs[1], peg) == 0) {
    in_line = pegs.sorted()
    return band_through([in_line[0], in_line[pegs.size - 1]], pegs)
  }

  loop {
    var corners = rng.sample(pegs, rng.between(3, pegs.size))
    if turn(corners[0], corners[1], corners[2]) == 0 { continue }
    x = F64(corners.sum(corner => corner.x)) / F64(corners.size) + 0.00123
    y = F64(corners.sum(corner => corner.y)) / F64(corners.size) + 0.00071
    corners.sort_with(
      (a, b) => (F64(a.y) - y).atan2(F64(a.x) - x) < (F64(b.y) - y).atan2(F64(b.x) - x)
    )
    return band_through(corners, pegs)
  }
}

fn band_through(corners: [Hole], pegs: [Hole]) -> Band {
  var route = List<Hole>()
  for i, from in corners {
    to = corners[(i + 1) % corners.size]
    if from == to { continue }
    route.push(from)
    route.append(pegs.filter(peg => peg.is_between(from, to)).sorted_by(peg => distance(from, peg)))
  }

  Band.around(route, 1_000_000_000)
}

fn bearing(from: Hole, to: Hole) -> F64 {
  angle = F64(to.y - from.y).atan2(F64(to.x - from.x))
  if angle < 0.0 { angle + tau } else { angle }
}

// The angle that the band goes through, as its peg sees it.
fn angle_round(wrap: Wrap) -> F64 {
  bearing(wrap.peg, wrap.to) - bearing(wrap.peg, wrap.from) + tau * F64(wrap.laps)
}

// The band goes more than a whole lap round the peg.
pub fn is_looped(wrap: Wrap) -> Bool { angle_round(wrap).abs() > tau + 0.000001 }

// How far the band bends to the right in all, less how far it bends to the left.
pub fn half_turns(band: Band) -> Int {
  var total = 0.0
  for wrap in band.wraps {
    total += angle_round(wrap) - if angle_round(wrap) > 0.0 { pi } else { -pi }
  }

  (total / pi).round().to_int() else panic("it's a small number")
}

fn curve(band: Band) -> List<(F64, F64)> {
  band.wraps.flat_map(wrap => {
    steps = 4 * (wrap.laps.abs() + 1)
    List.filled_by(steps + 1, i => {
      angle = bearing(wrap.peg, wrap.from) + angle_round(wrap) * F64(i) / F64(steps)
      (F64(wrap.peg.x) + peg_radius * angle.cos(), F64(wrap.peg.y) + peg_radius * angle.sin())
    })
  })
}

// Each peg has a ray that runs down the board, at a slant that misses every other hole. This is how
// far to the right of that ray's line a point is.
fn beside_ray(peg: Hole, point: (F64, F64)) -> F64 {
  point.0 - F64(peg.x) - 0.0317 * (point.1 - F64(peg.y))
}

// The rays that a straight line crosses, in order, and whether it's going right at each.
fn crossings(from: (F64, F64), to: (F64, F64), pegs: [Hole]) -> List<(Hole, Bool)> {
  var found = List<(Hole, Bool)>()
  for peg in pegs {
    (start, end) = (beside_ray(peg, from), beside_ray(peg, to))
    if (start < 0.0) == (end < 0.0) { continue }
    if from.1 + (to.1 - from.1) * start / (start - end) > F64(peg.y) {
      found.push((peg, start < 0.0))
    }
  }

  found.sort_with((a, b) => beside_ray(a.0, from).abs() < beside_ray(b.0, from).abs())
  found
}

// The rays that the band crosses, without any crossing that it takes straight back.
fn winding(band: Band, pegs: [Hole]) -> List<(Hole, Bool)> {
  points = curve(band)
  var word = List<(Hole, Bool)>()
  for i, point in points {
    for (peg, is_rightward) in crossings(point, points[(i + 1) % points.size], pegs) {
      if word.last() == (peg, not is_rightward) {
        _ = word.pop()
      } else {
        word.push((peg, is_rightward))
      }
    }
  }

  while word.size > 1 and word.last() == (word[0].0, not word[0].1) {
    word = word[1..word.size - 1]
  }

  word
}

// One loop can be slid into another without crossing a peg just when they have the same winding.
pub fn winds_the_same(a: Band, b: Band, pegs: [Hole]) -> Bool {
  (first, second) = (winding(a, pegs), winding(b, pegs))
  for start in 0..=first.size {
    if first[start..] + first[..start] == second { return true }
  }

  false
}

// How many times the band goes clockwise round the hole, less how many times it goes the other way.
pub fn times_round(band: Band, hole: Hole) -> Int {
  winding(band, [hole]).sum(((_, is_rightward)) => if is_rightward { -1 } else { 1 })
}

// The fewest places where the band has to cross itself, however it's slid about among the pegs.
//
// The rays cut the board into one piece, which each stretch of the band enters by one side of a ray
// and leaves by another. Two stretches cross if their ends alternate round the edge of that piece.
pub fn self_crossings(band: Band, pegs: [Hole]) -> Int {
  rays = pegs.sorted_by(peg => 10_000 * peg.x - 317 * peg.y)
  exits = winding(band, pegs).map(((peg, is_rightward)) => {
    2 * (rays.find(peg) else panic("that's no peg")) + Int(not is_rightward)
  })

  ends = List.filled_by(exits.size, i => {
    ahead = exits[i..] + exits[..i]
    (far_end(ahead.reversed().map(side => side ^ 1), rays.size), far_end(ahead, rays.size))
  })

  // Stretches that run side by side are counted where they meet, once for each of the two.
  var meetings = 0
  for (back, front) in ends {
    for (a, b) in ends {
      if back[0] == a[0] or back[0] == b[0] { continue }
      if ((back < a) != (front < a)) != ((back < b) != (front < b)) { meetings += 1 }
    }
  }

  // A band that makes the same round twice crosses over once, to get back to its start.
  meetings / 2 + ends[min(1, ends.size)..].count(end => end == ends[0])
}

// Where a stretch that leaves by these sides ends up, as a list that sorts in order round the edge.
fn far_end(exits: [Int], rays: Int) -> List<Int> {
  List.filled_by(2 * exits.size, i => {
    entry = if i == 0 { 0 } else { exits[(i - 1) % exits.size] ^ 1 }
    (exits[i % exits.size] - entry).floor_mod(2 * rays)
  })
}

// The curve of a band, once the span that leaves this wrap has been led round one more peg.
pub fn with_detour(band: Band, span: Int, peg: Hole) -> Band {
  Wrap { peg: from, to, .. } = band.wraps[span]
  var wraps = band.wraps
  wraps.insert(span + 1, Wrap(from, peg, to, turn(from, peg, to) > 0))
  Band { ..band, wraps }
}

// Whether a nudge this way takes the tip nearer to the straight line through the other two holes.
pub fn nears_line(from: Hole, tip: Hole, to: Hole, step: Step) -> Bool {
  if from == to { return false }
  slope = bearing(from, to)
  (x, y) = (F64(tip.x - from.x), F64(tip.y - from.y))
  gap = y * slope.cos() - x * slope.sin()
  nudged = (y + 0.001 * F64(step.y)) * slope.cos() - (x + 0.001 * F64(step.x)) * slope.sin()
  nudged.abs() < gap.abs() - 0.000000001
}

// The band is one unbroken loop, presses on a standing peg at each bend, and runs through none.
pub fn expect_taut(band: Band, pegs: [Hole]) {
  for i, wrap in band.wraps {
    next = band.wraps[(i + 1) % band.wraps.size]
    expect wrap.to == next.peg and next.from == wrap.peg
    expect pegs.has(wrap.peg) and angle_round(wrap).abs() > pi - 0.000001
    expect not pegs.any(peg => peg.is_between(wrap.peg, wrap.to))
  }
}

// The slips sweep just the holes that the band has to cross, to get from one shape to the other.
// A hole that's right under either shape is on neither side of it, and is left out.
pub fn expect_swept(before: Band, after: Band, pegs: [Hole], slips: [Slip]) {
  spans = before.wraps + after.wraps
  for hole in all_holes {
    if pegs.has(hole) or spans.any(span => hole == span.peg or hole.is_between(span.peg, span.to)) {
      continue
    }

    has_to_cross = not winds_the_same(before, after, pegs + [hole])
    expect slips.any(slip => slip.sweep.covers(hole)) == has_to_cross
  }
}

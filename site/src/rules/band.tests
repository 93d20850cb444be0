import random
import ./grid { all_holes, names }
import ./model
import ./notation { at, holes, pegs_of }

fn snap_of_pulling(pulled: Str, corners: Str, others: Str = "") -> Snap {
  pegs = (holes(corners) + holes(others)).filter(peg => peg != at(pulled))
  Band.around(holes(corners), 0).snap(pegs)
}

expect Band.around(holes("A1 E1 E4"), 0).length() == 12_000_000

test "a band snaps in, and catches on a peg inside it" {
  expect pegs_of(snap_of_pulling("E1", "A1 E1 E5 A5").band) == "A1 E5 A5"
  expect pegs_of(snap_of_pulling("E1", "A1 E1 E5 A5", others: "D2 B4").band) == "A1 D2 E5 A5"
}

test "a dent snaps out, and catches on a peg outside the band" {
  expect pegs_of(snap_of_pulling("C4", "A1 C4 E1 E5 A5", others: "C2").band) == "A1 C2 E1 E5 A5"
}

test "a snap can drag the band off a peg that's still standing" {
  snap = snap_of_pulling("A1", "A1 C4 E1 E5 A5")
  expect pegs_of(snap.band) == "A5 C4 E1 E5"

  dragged = snap_of_pulling("A1", "A1 C2 E1 E5 A5")
  expect pegs_of(dragged.band) == "A5 E1 E5"
  expect dragged.slips.map(slip => slip.sweep.corner.tip) == holes("A1 C2")
}

fn tips_after_pulling(pulled: Str, corners: Str) -> List<Hole> {
  route = holes(corners)
  strung = names(if each(false, true) { route.reversed() } else { route })
  snap_of_pulling(pulled, strung).slips.map(slip => slip.sweep.corner.tip)
}

test "of two corners that come loose together, the first clockwise goes first" {
  expect tips_after_pulling("H7", "F5 H7 F6 B5 C1") == holes("H7 F5 F6")

  // This is its mirror image.
  expect tips_after_pulling("B7", "D5 B7 D6 H5 G1") == holes("B7 D6 D5")
}

test "a band turns once round for each loop that it makes" (seed: u32) {
  var rng = random.new(seed)
  band = model.tangle(edit rng, rng.sample(all_holes, 8))
  expect band.wraps.sum(wrap => wrap.half_turns()) == model.half_turns(band)
}

test "a snap leaves a band running its own way, and knows which of its spans are new" {
  corners = each("A1 E1 E5 A5", "A5 E5 E1 A1")
  snap = snap_of_pulling("E1", corners)
  expect pegs_of(snap.band) == if corners.starts_with("A1") { "A1 E5 A5" } else { "A1 A5 E5" }
  expect snap.band.wraps.all(wrap => snap.has_moved(wrap) == wrap.joins(at("A1"), at("E5")))
}

test "a peg that only touches a straight band holds it on that side alone" {
  expect pegs_of(snap_of_pulling("C1", "A1 C1 E1 C4").band) == "A1 E1 C4"
  expect pegs_of(snap_of_pulling("A1", "A1 C1 E1 C4").band) == "C1 E1 C4"

  // The band comes to rest with C3 touching it from outside, so it's free to move further in.
  touching = snap_of_pulling("A1", "A1 C3 E1 E5 B6 A5").band
  expect pegs_of(touching) == "A5 C3 E1 E5 B6"
  expect pegs_of(touching.snap(holes("A5 C3 E5 B6")).band) == "A5 E5 B6"
}

test "a band is left on two pegs, then hangs on one, and then drops off" {
  pair = snap_of_pulling("A1", "A1 E1 E4").band
  expect pegs_of(pair) == "E1 E4" and pair.length() == 6_000_000
  ring = pair.snap(holes("E4")).band
  expect pegs_of(ring) == "E4" and ring.length() == 0
  expect pegs_of(ring.snap([]).band) == ""
}

test "a doubled band slides off a peg that it was only bent round" {
  bent = snap_of_pulling("A1", "A1 E1 C2 E5").band
  expect pegs_of(bent) == "C2 E1 C2 E5"
  expect pegs_of(bent.snap(holes("C2 E5")).band) == "E5"
  expect pegs_of(bent.snap(holes("E1 E5")).band) == "E1 E5"
}

test "however a band is wound, no pull takes it through a standing peg" (seed: u32) {
  var rng = random.new(seed)

  // Crowding the pegs into a few rows puts many of them exactly in line.
  var pegs = rng.sample(all_holes[..rng.between(18, 63)], rng.between(4, 14))
  var band = model.tangle(edit rng, pegs)
  while pegs.pop() is not none {
    after = band.snap(pegs).band
    expect model.winds_the_same(band, after, pegs)
    model.expect_taut(after, pegs)
    expect after.length() <= band.length()
    band = after
  }
}

test "the model has an untangled band even for pegs that are all in line" {
  var rng = random.new(0)
  pegs = holes("C3 A1 F6 B2 G7 E5")
  band = model.untangled(edit rng, pegs)
  model.expect_taut(band, pegs)
  expect pegs_of(band) == "A1 B2 C3 E5 F6 G7 F6 E5 C3 B2" and model.self_crossings(band, pegs) == 0
}

test "the model notices a band that has passed through a peg" {
  pegs = holes("A1 E5 A5 D2")
  before = Band.around(holes("A1 E1 E5 A5"), 0)
  expect model.winds_the_same(before, Band.around(holes("A1 D2 E5 A5"), 0), pegs)
  expect not model.winds_the_same(before, Band.around(holes("A1 E5 A5"), 0), pegs)
}

// The proofs count laps in whole numbers. This shows that they count what the model does.
test "a band's laps round a hole are the times that it goes round it" (seed: u32) {
  var rng = random.new(seed)
  pegs = rng.sample(all_holes[..rng.between(18, 63)], rng.between(4, 10))
  band = model.tangle(edit rng, pegs)
  for hole in all_holes {
    if band.wraps.any(wrap => hole.is_between(wrap.peg, wrap.to)) { continue }
    claim laps_round(band.wraps, hole) == model.times_round(band, hole)
  }
}

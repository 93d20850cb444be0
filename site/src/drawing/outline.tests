import random
import ../puzzles/catalog
import ../rules/grid { all_holes }
import ../rules/model
import ../rules/moves
import ../rules/notation { at, holes }
import ./tracing { shows_loop, times_drawn_round, traced }

fn path_of(corners: Str, others: Str = "", inner_bands: List<Band> = []) -> Text {
  around = Surroundings { pegs: holes("{corners} {others}"), inner_bands }
  around.path(around.posts(Band.around(holes(corners), 0).wraps))
}

test "a band runs along the outside of its pegs" {
  expect path_of("A1 C1 C3 A3").starts_with("M 90 73 L 290 73 A 17 17 0 0 1 307 90 L 307 290")
}

test "a second band on the same span runs outside the first" {
  inner = Band.around(holes("A1 C1"), 0)
  expect path_of("A1 C1 C3 A3", inner_bands: [inner]).starts_with("M 90 65 L 290 65 A 25 25")
}

fn gap(run: Run, peg: Hole) -> F64 {
  span = run.to - run.from
  share = ((center(peg) - run.from).dot(span) / span.dot(span)).clamp(0.0, 1.0)
  (run.from.toward(run.to, share) - center(peg)).length()
}

fn expect_clear(band: Band, around: Surroundings) {
  if band.wraps.size < 2 { return }
  for run in runs_between(around.with_grazes(around.posts(band.wraps))) {
    for peg in around.pegs { expect gap(run, peg) > first_lane - 0.01 }
  }
}

test "a span that only just misses a peg is drawn round it, on its true side" {
  band = Band.around(holes("A1 I2 E7"), 0)
  around = Surroundings { pegs: holes("A1 I2 E7 B1"), inner_bands: [] }
  expect around.with_grazes(around.posts(band.wraps))[1]
    == Post { at: center(at("B1")), radius: -17.0 }
  expect_clear(band, around)
}

test "no band is drawn through a peg, one move either side of each puzzle's solution" {
  puzzle = catalog.numbered(each(1..=24))
  var board = puzzle.board
  for move in puzzle.solution {
    for tried in moves.candidates(board).filter_map(other => moves.after(board, other)) {
      for i, band in tried.bands {
        expect_clear(band, Surroundings { pegs: tried.pegs, inner_bands: tried.bands[..i] })
      }
    }

    board = moves.after(board, move) else panic("a move was refused")
  }
}

// The band's path goes round each peg as often as the band does, and each loop can be seen.
fn expect_true_to(band: Band, around: Surroundings) {
  line = traced(around.path(around.posts(band.wraps)))
  for peg in around.pegs {
    (drawn, wound) = (times_drawn_round(line, center(peg)), model.times_round(band, peg))

    // Nothing shows which way a band runs, and one that hangs is always drawn clockwise.
    expect drawn == if band.wraps.size == 1 { wound.abs() } else { wound }
  }

  for wrap in band.wraps.filter(wrap => model.is_looped(wrap)) {
    expect shows_loop(line, center(wrap.peg))
  }
}

test "in any game, each band is drawn winding round the pegs as it really does" (seed: u32) {
  set_time_limit(120s)
  var rng = random.new(seed)
  var pegs = rng.sample(all_holes[..rng.between(18, 63)], rng.between(4, 12))
  var bands = List.filled_by(4, _ => model.tangle(edit rng, pegs))
  while pegs.pop() is not none {
    bands = bands.map(band => band.snap(pegs).band)
    for i, band in bands {
      expect_true_to(band, Surroundings { pegs, inner_bands: bands[..i] })
    }
  }
}

test "a loop is drawn for each lap, either way round, and on a band that hangs" {
  (corners, laps) = (holes(each("E4", "E4 F4", "E4 H4 E7", "E4 E7 H4")), each(1, 2, 3))
  var band = Band.around(corners, 0)
  if corners.size == 1 { band.wraps[0].laps = 1 }
  band.wraps[0].laps += if band.wraps[0].is_clockwise() { laps } else { -laps }
  expect model.is_looped(band.wraps[0])
  expect_true_to(band, Surroundings { pegs: corners, inner_bands: [] })
}

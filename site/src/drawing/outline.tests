import random
import ../puzzles/catalog
import ../rules/grid { all_holes }
import ../rules/model
import ../rules/moves
import ../rules/notation { at, board_of, holes, lawful_board }
import ./tracing { shows_loop, times_drawn_round, traced }

test "a band runs along the outside of its pegs" {
  board = board_of(["A1 C1 C3 A3"])
  expect Outline(board, 0).path().starts_with("M 90 73 L 290 73 A 17 17 0 0 1 307 90 L 307 290")
}

test "a second band on the same span runs outside the first" {
  board = board_of(["A1 C1", "A1 C1 C3 A3"])
  expect Outline(board, 1).path().starts_with("M 90 65 L 290 65 A 25 25")
}

fn gap(run: Run, peg: Hole) -> F64 {
  span = run.to - run.from
  share = ((center(peg) - run.from).dot(span) / span.dot(span)).clamp(0.0, 1.0)
  (run.from.toward(run.to, share) - center(peg)).length()
}

fn expect_clear(board: Board, index: Int) {
  outline = Outline(board, index)
  if outline.wraps.size < 2 { return }
  for run in runs_between(outline.with_grazes(outline.posts())) {
    for peg in board.pegs { expect gap(run, peg) > first_lane - 0.01 }
  }
}

test "a span that only just misses a peg is drawn round it, on its true side" {
  board = board_of(["A1 I2 E7"], spares: "B1")
  outline = Outline(board, 0)
  expect outline.with_grazes(outline.posts())[1] == Post { at: center(at("B1")), radius: -17.0 }
  expect_clear(board, 0)
}

test "no band is drawn through a peg, one move either side of each puzzle's solution" {
  puzzle = catalog.numbered(each(1..=24))
  var board = puzzle.board
  for move in puzzle.solution {
    for tried in moves.candidates(board).filter_map(other => moves.after(board, other)) {
      for i in 0..tried.bands.size { expect_clear(tried, i) }
    }

    board = moves.after(board, move) else panic("a move was refused")
  }
}

// The band's path goes round each peg as often as the band does, and each loop can be seen.
fn expect_drawn_as_wound(board: Board, index: Int) {
  band = board.bands[index]
  line = traced(Outline(board, index).path())
  for peg in board.pegs {
    (drawn, wound) = (times_drawn_round(line, center(peg)), model.times_round(band, peg))

    // Nothing shows which way a band runs, and one that hangs is always drawn clockwise.
    expect drawn == if band.wraps.size == 1 { wound.abs() } else { wound }
  }

  for wrap in band.wraps.filter(wrap => model.is_looped(wrap)) {
    expect shows_loop(line, center(wrap.peg))
  }
}

test "in any game, each band is drawn winding round the pegs as it really does" (seed: u32) {
  set_time_limit(120s)
  var rng = random.new(seed)
  var pegs = rng.sample(all_holes[..rng.between(18, 63)], rng.between(4, 12))
  var bands = List.filled_by(4, _ => model.tangle(edit rng, pegs))
  while pegs.pop() is not none {
    bands = bands.map(band => band.snap(pegs).band)
    board = lawful_board(pegs, bands)
    for i in 0..bands.size { expect_drawn_as_wound(board, i) }
  }
}

test "a loop is drawn for each lap, either way round, and on a band that hangs" {
  (corners, laps) = (holes(each("E4", "E4 F4", "E4 H4 E7", "E4 E7 H4")), each(1, 2, 3))
  var band = Band.around(corners, 99_000_000)
  if corners.size == 1 { band.wraps[0].laps = 1 }
  band.wraps[0].laps += if band.wraps[0].is_clockwise() { laps } else { -laps }
  expect model.is_looped(band.wraps[0])
  expect_drawn_as_wound(lawful_board(corners, [band]), 0)
}

import ../puzzles/catalog
import ../rules/helpers { at, holes }
import ../rules/moves

fn path_of(corners: Str, others: Str = "", inner_bands: List<Band> = []) -> Text {
  around = Surroundings { pegs: holes("{corners} {others}"), inner_bands }
  around.path(around.posts(Band.around(holes(corners), 0).wraps))
}

test "a band runs along the outside of its pegs" {
  expect path_of("A1 C1 C3 A3").starts_with("M 90 73 L 290 73 A 17 17 0 0 1 307 90 L 307 290")
}

test "a second band on the same span runs outside the first" {
  inner = Band.around(holes("A1 C1"), 0)
  expect path_of("A1 C1 C3 A3", inner_bands: [inner]).starts_with("M 90 65 L 290 65 A 25 25")
}

fn gap(run: Run, peg: Hole) -> F64 {
  span = run.to - run.from
  share = ((center(peg) - run.from).dot(span) / span.dot(span)).clamp(0.0, 1.0)
  (run.from.toward(run.to, share) - center(peg)).length()
}

fn expect_clear(band: Band, around: Surroundings) {
  if band.wraps.size < 2 { return }
  for run in runs_between(around.with_grazes(around.posts(band.wraps))) {
    for peg in around.pegs { expect gap(run, peg) > first_lane - 0.01 }
  }
}

test "a span that only just misses a peg is drawn round it, on its true side" {
  band = Band.around(holes("A1 I2 E7"), 0)
  around = Surroundings { pegs: holes("A1 I2 E7 B1"), inner_bands: [] }
  expect around.with_grazes(around.posts(band.wraps))[1]
    == Post { at: center(at("B1")), radius: -17.0 }
  expect_clear(band, around)
}

test "no band is drawn through a peg, one move either side of each puzzle's solution" {
  puzzle = catalog.numbered(each(1..=24))
  var board = puzzle.board
  for move in puzzle.solution {
    for tried in moves.candidates(board).filter_map(other => moves.after(board, other)) {
      for i, band in tried.bands {
        expect_clear(band, Surroundings { pegs: tried.pegs, inner_bands: tried.bands[..i] })
      }
    }

    board = moves.after(board, move) else panic("a move was refused")
  }
}

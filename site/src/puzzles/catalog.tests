import ../rules/band { Band }
import ../rules/grid { Hole }
import ../rules/model
import ../rules/positions { reachable }
import ./checks { has_exact_par }

test "each puzzle starts with taut bands, and can be solved in par but no sooner" {
  puzzle = numbered(each(1..first_endless))
  for band in puzzle.board.bands { model.expect_taut(band, puzzle.board.pegs) }
  expect puzzle.board.cups.size == puzzle.board.beads.size and not puzzle.board.is_solved()
  expect has_exact_par(puzzle)
}

test "where a puzzle's band crosses itself, no pull sweeps a hole that it needn't cross" {
  set_time_limit(120s)
  var tried = Set<(List<Hole>, Band)>()
  for board, _ in reachable(numbered(each(6, 13)).board) {
    for band in board.bands {
      if not tried.add((board.pegs, band)) { continue }
      for wrap in band.wraps {
        standing = board.pegs.filter(peg => peg != wrap.peg)
        snap = band.snap(standing)
        model.expect_swept(band, snap.band, standing, snap.slips)
      }
    }
  }
}

test "the chapters' numbers match their files" {
  for i, own in [pulling.sketches, hooking.sketches, tangles.sketches] {
    expect sketches[chapters[i].first - 1..chapters[i].last] == own
  }

  expect chapter_title(6) == "Pulling" and chapter_title(7) == "Hooking"
  expect chapter_title(18) == "Tangles" and chapter_title(19) == "Endless"
}

expect [2, 3, 4, 5].map(moves => numbered(1).stars_for(moves)) == [3, 2, 2, 1]

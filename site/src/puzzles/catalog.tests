import ../rules/model
import ./checks { expect_exact_par }

test "each puzzle starts with taut bands, and can be solved in par but no sooner" {
  puzzle = numbered(each(1..first_endless))
  for band in puzzle.board.bands { model.expect_taut(band, puzzle.board.pegs) }
  expect puzzle.board.cups.size == puzzle.board.beads.size and not puzzle.board.is_solved()
  expect_exact_par(puzzle)
}

test "the chapters' numbers match their files" {
  for i, own in [pulling.sketches, hooking.sketches, tangles.sketches] {
    expect sketches[chapters[i].first - 1..chapters[i].last] == own
  }

  expect chapter_title(6) == "Pulling" and chapter_title(7) == "Hooking"
  expect chapter_title(18) == "Tangles" and chapter_title(19) == "Endless"
}

expect [2, 3, 4, 5].map(moves => numbered(1).stars_for(moves)) == [3, 2, 2, 1]

import ./checks { expect_exact_par }

test "a generated puzzle has three beads, none in a cup, and an exact par" {
  puzzle = generate(each(21, 22, 23, 24, 25, 26, 1000, 9999))
  expect puzzle.board.beads.size == 3 and puzzle.board.beads_home() == 0
  expect puzzle.par() == 4
  expect_exact_par(puzzle)
}

test "a seed always gives the same puzzle" {
  expect generate(30) == generate(30) and generate(30).board != generate(31).board
}

test "a puzzle that keeps its published cups has an exact par, and its tip gives that" {
  puzzle = generate(each(745, 1446, 1453))
  expect puzzle.tip.contains("solved in {puzzle.par()} moves")
  expect_exact_par(puzzle)
}

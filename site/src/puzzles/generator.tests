import ./checks { has_exact_par }

test "a generated puzzle has three beads, none in a cup, and an exact par" {
  puzzle = generate(each(21, 22, 23, 24, 25, 26, 745, 1000, 1446, 1453, 9999))
  expect puzzle.board.beads.size == 3 and puzzle.board.beads_home() == 0
  expect puzzle.par() == 4 and puzzle.tip.contains("solved in 4 moves")
  expect has_exact_par(puzzle)
}

test "a seed always gives the same puzzle" {
  expect generate(30) == generate(30) and generate(30).board != generate(31).board
}

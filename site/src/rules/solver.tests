import ./helpers { at, board_of }

test "the solver finds the order that wins" {
  // The bead can't move while E4 stands in its way.
  board = board_of(["A5 E1 I5"], spares: "E4", beads: "E3", cups: "E4")
  :found(line) = solve(board, 1000) else panic("it found nothing")
  expect line.moves == [:pull(at("E4")), :pull(at("E1"))]
}

test "the solver uses hooks" {
  board = board_of(["A5 I5"], spares: "E1", beads: "E3", cups: "E4")
  :found(line) = solve(board, 1000) else panic("it found nothing")
  expect line.moves is [:hook(_), :pull(_)]
}

test "the solver tells a lost board from one that it hasn't finished searching" {
  board = board_of(["A5 E1 I5"], beads: "E3", cups: "A1")
  expect solve(board, 1000) is :impossible
  expect solve(board, 3) is :gave_up
}

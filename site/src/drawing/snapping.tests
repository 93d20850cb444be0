import ../rules/notation { at, board_of, holes }

test "a snapping band takes up each peg only once it has reached it" {
  var board = board_of(["A6 E1 I6"], spares: "C4 G4")
  slip = board.pull(at("E1")).snaps[0].slips[0]
  outline = Outline(board, 0)
  expect sliding(slip, 0.0, outline).map(post => post.at) == holes("A6 E1 I6").map(center)
  expect sliding(slip, 0.3, outline).size == 3
  expect sliding(slip, 0.4, outline)[1].at == center(at("C4"))
  expect sliding(slip, 1.0, outline).map(post => post.at) == holes("A6 C4 E4 G4 I6").map(center)
}

expect sway(0.0) == 0.0 and sway(25.0) > 0.05 and sway(quiver_time) == 0.0

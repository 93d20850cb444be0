import ../rules/helpers { at, board_of }

fn tip_when_dragged_to(hole: Str, board: Board) -> Point {
  Grip { band: 0, span: 0 }.moved_to(center(at(hole)), board).tip(board)
}

fn is_at(point: Point, hole: Str) -> Bool { (point - center(at(hole))).length() < 1.0 }

test "a dragged band stops at a peg in its way, or at its limit" {
  expect is_at(tip_when_dragged_to("E1", board_of(["A7 I7"])), "E1")
  expect is_at(tip_when_dragged_to("E1", board_of(["A7 I7"], spares: "C6")), "E5")
  expect is_at(tip_when_dragged_to("E1", board_of(["A7 I7"], limit: 18)), "E4")
}

test "a doubled band can be hooked to either side, whichever strand was picked up" {
  board = board_of(["A4 I4"], spares: "E1 E7")
  grip = Grip { band: 0, span: each(0, 1) }.moved_to(center(at(each("E1", "E7"))), board)
  expect board.plan_hook(grip.hook(board) else panic("it's on no peg")).wraps.size == 3
}

import random
import ../rules/grid { all_holes }
import ../rules/helpers { at, board_of }
import ../rules/model
import ../rules/moves
import ../rules/positions { foldings }
import ../words

fn tip_when_dragged_to(hole: Str, board: Board) -> Point {
  Grip { band: 0, span: 0 }.moved_to(center(at(hole)), board).tip(board)
}

fn is_at(point: Point, hole: Str) -> Bool { (point - center(at(hole))).length() < 1.0 }

test "a dragged band stops at a peg in its way, or at its limit" {
  expect is_at(tip_when_dragged_to("E1", board_of(["A7 I7"])), "E1")
  expect is_at(tip_when_dragged_to("E1", board_of(["A7 I7"], spares: "C6")), "E5")
  expect is_at(tip_when_dragged_to("E1", board_of(["A7 I7"], limit: 18)), "E4")
}

test "a doubled band can be hooked to either side, whichever strand was picked up" {
  board = board_of(["A4 I4"], spares: "E1 E7")
  grip = Grip { band: 0, span: each(0, 1) }.moved_to(center(at(each("E1", "E7"))), board)
  expect board.plan_hook(grip.hook(board) else panic("it's on no peg")).wraps.size == 3
}

test "a span has at most one button for a peg, and dragging it there does what that does" (
  seed: u32,
) {
  var rng = random.new(seed)
  pegs = rng.sample(all_holes, 6)
  band = if rng.chance(0.5) {
    model.tangle(edit rng, pegs)
  } else {
    model.untangled(edit rng, pegs)
  }

  for board in foldings(edit rng, band, pegs) {
    for peg in pegs.filter(peg => board.is_spare(peg)) {
      buttons = moves.allowed_hooks(board, peg)
      for span, wrap in board.bands[0].wraps {
        label = words.span(Hook { band: 0, from: wrap.peg, to: wrap.to, peg })
        offered = buttons.filter(hook => words.span(hook) == label)
        expect offered.size <= 1

        // The pointer can be on the peg, and yet on the other side of the span from its center.
        aside = Point { x: rng.float() - 0.5, y: rng.float() - 0.5 } * (1.4 * peg_reach)
        grip = Grip { band: 0, span }.moved_to(center(peg) + aside, board)
        dropped = grip.hook(board) else panic("it's on no peg")
        is_made = moves.after(board, :hook(dropped)) is not none
        expect if is_made { offered == [dropped] } else { offered.is_empty() }
      }
    }
  }
}

import random
import ../rules/grid { all_holes }
import ../rules/model
import ../rules/moves
import ../rules/notation { at, board_of }
import ../rules/positions { foldings }
import ../words
import ../workshop/samples { random_board }
import ./stroke { closed_path }
import ./tracing { drawn_nearest, gaps_to, nearest_on, traced }

fn tip_when_dragged_to(hole: Str, board: Board) -> Point {
  Grip { band: 0, span: 0 }.moved_to(center(at(hole)), board).tip(board)
}

fn is_at(point: Point, hole: Str) -> Bool { (point - center(at(hole))).length() < 1.0 }

test "a dragged band stops at a peg in its way, or at its limit" {
  expect is_at(tip_when_dragged_to("E1", board_of(["A7 I7"])), "E1")
  expect is_at(tip_when_dragged_to("E1", board_of(["A7 I7"], spares: "C6")), "E5")
  expect is_at(tip_when_dragged_to("E1", board_of(["A7 I7"], limit: 18)), "E4")
}

test "a doubled band can be hooked to either side, whichever strand was picked up" {
  board = board_of(["A4 I4"], spares: "E1 E7")
  grip = Grip { band: 0, span: each(0, 1) }.moved_to(center(at(each("E1", "E7"))), board)
  expect board.plan_hook(grip.hook(board) else panic("it's on no peg")).wraps.size == 3
}

test "a span has at most one button for a peg, and dragging it there does what that does" (
  seed: u32,
) {
  var rng = random.new(seed)
  pegs = rng.sample(all_holes, 6)
  band = if rng.chance(0.5) {
    model.tangle(edit rng, pegs)
  } else {
    model.untangled(edit rng, pegs)
  }

  for board in foldings(edit rng, band, pegs) {
    for peg in pegs.filter(peg => board.is_spare(peg)) {
      buttons = moves.allowed_hooks(board, peg)
      for span, wrap in board.bands[0].wraps {
        label = words.span(Hook { band: 0, from: wrap.peg, to: wrap.to, peg })
        offered = buttons.filter(hook => words.span(hook) == label)
        expect offered.size <= 1

        // The pointer can be on the peg, and yet on the other side of the span from its center.
        aside = Point { x: rng.float() - 0.5, y: rng.float() - 0.5 } * (1.4 * peg_reach)
        grip = Grip { band: 0, span }.moved_to(center(peg) + aside, board)
        dropped = grip.hook(board) else panic("it's on no peg")
        is_made = moves.after(board, :hook(dropped)) is not none
        expect if is_made { offered == [dropped] } else { offered.is_empty() }
      }
    }
  }
}

fn at_rest(board: Board) -> List<List<Stroke>> {
  List.filled_by(board.bands.size, i => Outline(board, i).strokes())
}

test "in any game, a press takes the band that the SVG paths show is nearest" (seed: u32) {
  set_time_limit(120s)
  var rng = random.new(seed)
  var board = random_board(edit rng, rng.between(3, 8), 0, 4)
  while board.bands.all(band => not band.wraps.is_empty()) {
    drawn = at_rest(board)
    lines = drawn.map(strokes => traced(closed_path(strokes)))
    for line in lines {
      aside = Point { x: rng.float() - 0.5, y: rng.float() - 0.5 } * 60.0
      press = nearest_on(line, center(all_holes[rng.below(all_holes.size)])) + aside
      grip = Grip.at(press, board, drawn) else panic("it took no band")
      gaps = gaps_to(lines, press)

      // A path is only written to a tenth of a unit, so half of one counts as a tie.
      expect gaps.all(gap => gaps[grip.band] < gap + 0.5)
      expect grip.band >= drawn_nearest(lines, press)
    }

    move = rng.choice(moves.candidates(board)) else return
    board = moves.after(copy board, move) else continue
  }
}

test "where bands cross, a press on both takes the top one" {
  board = board_of(["A4 I4", "E1 E7"])
  on_red = center(at("E4")) - Point { y: 17.0 }
  expect Grip.at(on_red + Point { x: 13.0 }, board, at_rest(board))?.band == 1
  expect Grip.at(on_red + Point { x: 11.0 }, board, at_rest(board))?.band == 0
}

test "of a band's spans that run close, a press takes the one that's drawn nearest" {
  board = board_of(["A1 I1 I2"])
  for (y, from) in [(73.0, "A1"), (125.0, "I2")] {
    grip = Grip.at(Point { x: 240.0, y }, board, at_rest(board)) else panic("it took no band")
    expect board.bands[0].wraps[grip.span].peg == at(from)
  }
}

test "a band that's seen dropping off isn't taken, and nor is another in its place" {
  var board = board_of(["A1 C1", "A3 C3"])
  _ = board.pull(at("A1"))
  hanging = at_rest(board)
  _ = board.pull(at("C1"))
  press = center(at("C1")) + Point { y: 50.0 }
  expect Grip.at(press, board, hanging) is none
  expect Grip.at(press, board, at_rest(board))?.band == 1
}

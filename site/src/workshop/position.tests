import random
import ../puzzles/catalog { PuzzleNumber }
import ../rules/grid { Hole }
import ../rules/moves
import ../rules/notation { at, board_of, holes, pegs_of }
import ./code
import ./samples { random_board }

fn board_after_pulling(start: Board, pegs: Str) -> Board {
  var board = start
  for peg in holes(pegs) { _ = board.pull(peg) }
  board
}

fn copy_of(number: PuzzleNumber, pulled: Str) -> Copied {
  as_draft(board_after_pulling(catalog.numbered(number).board, pulled))
}

// Each band's pegs and its limit.
fn bands_and_limits(copied: Copied) -> List<Text> {
  copied.draft.board.bands.map(band => "{pegs_of(band)} {band.limit / length_unit}")
}

test "a draft has the position's pegs, beads and cups, and each band with its limit" {
  copied = copy_of(1, "E1")
  board = copied.draft.board
  expect board.pegs == holes("D3 G5 A6 I6") and board.beads == holes("E4 F5")
  expect board.cups == holes("F3 G4") and bands_and_limits(copied) == ["A6 D3 I6 22"]
  expect copied.differences == [] and copied.draft.lacks() == [:win]
}

test "a band that has dropped off is left out, which is no difference" {
  copied = copy_of(9, "C3 C5 E4")
  expect bands_and_limits(copied) == ["H2 H6 13"] and copied.differences == []
}

test "a band that hangs on one peg, or goes round a peg twice, is left out" {
  (hanging, doubled) = (copy_of(9, "H2"), copy_of(3, "D1 D7"))
  expect bands_and_limits(hanging) == ["C3 E4 C5 12"] and hanging.differences == [:hanging]
  expect hanging.draft.board.is_spare(at("H6"))
  expect bands_and_limits(doubled) == ["D4 F1 I4 F7 17"] and doubled.differences == [:doubled]
}

test "a limit is only lowered if it's more than 20 above the rounded length" {
  limit = each(31, 32, 33, 40)
  copied = as_draft(board_after_pulling(board_of(["B2 H2 E6"], limit: limit), "E6"))
  expect bands_and_limits(copied) == ["B2 H2 {min(limit, 32)}"]
  expect copied.differences == if limit > 32 { [Difference.lowered_limit(0)] } else { [] }
}

test "a band with a peg on its left as it runs straight past is the same band, strung backward" {
  position = board_after_pulling(catalog.numbered(17).board, "E3")
  copied = as_draft(position)
  expect copied.differences == []
  expect copied.draft.board.bands[0].wraps == turned_back(position.bands[0].wraps)
}

test "a band that's looped right round a peg, or passes pegs on both sides, is strung afresh" {
  (looped, weaving) = (copy_of(6, "A2 C4"), copy_of(41, "A1 I7"))
  expect looped.differences == [:restrung(0)] and bands_and_limits(looped)[0] == "A6 I6 I2 28"
  expect weaving.differences == [:restrung(1)]
    and bands_and_limits(weaving)[1] == "B6 C4 D2 G6 E6 25"
}

test "a figure of eight on two pegs is strung afresh" {
  copied = copy_of(6, "A2 I2 C4 G4")
  expect copied.differences == [:restrung(0)] and bands_and_limits(copied)[0] == "A6 I6 28"
}

// Where the beads would go if each peg were pulled, and which pegs could be hooked.
fn prospects(board: Board) -> List<(List<Hole>, Int)> {
  board.pegs.map(peg => {
    (board.plan_pull(peg).landings().sorted(), moves.allowed_hooks(board, peg).size)
  })
}

test "any position makes a draft that can be saved, and that plays alike if nothing is reported" (
  seed: u32,
) {
  set_time_limit(120s)
  var rng = random.new(seed)
  var board = if rng.chance(0.5) {
    catalog.numbered(PuzzleNumber(rng.between(1, 18))).board
  } else {
    random_board(edit rng, rng.between(3, 16), 6, rng.between(1, 4))
  }

  for _ in 0..16 {
    move = rng.choice(moves.candidates(board)) else break
    board = moves.after(copy board, move) else continue
    Copied { draft, differences } = as_draft(board)
    expect code.read(code.write(draft)) == draft
    left_out = differences.count(difference => difference is :hanging | :doubled)
    expect draft.board.bands.size + left_out == board.bands.count(band => band.wraps.size > 0)
    if differences.is_empty() { expect prospects(draft.board) == prospects(board) }
  }
}

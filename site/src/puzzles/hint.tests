import ../rules/helpers { at }
import ./catalog

test "a search that's cut short doesn't call the puzzle lost" {
  puzzle = catalog.numbered(18)
  move = Move.pull(at("B7"))
  board = moves.after(puzzle.board, move) else panic("the move was refused")
  expect hint_for(puzzle, Line { board, moves: [move] }, max_positions: 10) == :unsure
}

test "the start of a puzzle needs no search" {
  puzzle = catalog.numbered(18)
  start = Line { board: puzzle.board, moves: [] }
  expect hint_for(puzzle, start, max_positions: 0) == :play(:pull(at("D1")), 6)
}

import ../rules/board { Board }
import ../rules/notation { at }
import ../rules/positions { reachable }
import ./catalog

test "a search that's cut short doesn't call the puzzle lost" {
  puzzle = catalog.numbered(18)
  move = Move.pull(at("B7"))
  board = moves.after(puzzle.board, move) else panic("the move was refused")
  expect hint_for(puzzle, Line { board, moves: [move] }, max_positions: 10) == :unsure
}

test "the start of a puzzle needs no search" {
  puzzle = catalog.numbered(18)
  start = Line { board: puzzle.board, moves: [] }
  expect hint_for(puzzle, start, max_positions: 0) == :play(:pull(at("D1")), 6)
}

test "no numbered puzzle is so full that its hints search less far" {
  expect positions_to_search(catalog.numbered(each(1..=30))) == 25_000
}

// The fewest moves that win, by a search that shares nothing with the solver.
fn moves_to_win(start: Board) -> Int? {
  for board, depth in reachable(start) {
    if board.is_solved() { return depth }
  }

  none
}

test "wherever the player is, a hint starts a shortest win, or there really is none" {
  puzzle = catalog.numbered(each(1, 2, 7, 13))

  // The hint only reads these to see whether the player has kept to the puzzle's own solution.
  detour = puzzle.solution.reversed()
  for board, _ in reachable(puzzle.board) {
    if board.is_solved() { continue }
    match hint_for(puzzle, Line { board, moves: detour }) {
      :play(move, moves_left) => {
        next = moves.after(board, move) else panic("the hint was refused")
        expect moves_to_win(board) == moves_left and moves_to_win(next) == moves_left - 1
      }
      other => expect other == :lost and moves_to_win(board) is none
    }
  }
}

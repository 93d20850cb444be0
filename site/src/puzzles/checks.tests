import ../rules/board { Board }
import ../rules/moves
import ./puzzle { Puzzle }

// The puzzle's solution wins, and nothing shorter does. This tries every position, without the
// solver or its idea of which positions are alike.
pub fn expect_exact_par(puzzle: Puzzle) {
  var board = puzzle.board
  for move in puzzle.solution {
    board = moves.after(board, move) else panic("a move was refused")
  }

  expect board.is_solved()

  var reached = Set.of([puzzle.board])
  for _ in 1..puzzle.par() {
    var further = Set<Board>()
    for position in reached {
      for move in moves.candidates(position) {
        next = moves.after(position, move) else continue
        expect not next.is_solved()
        further.add(next)
      }
    }

    reached = further
  }
}

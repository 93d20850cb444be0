// A second account of par. The page doesn't use this: it's for the tests and the slow check.
import ../rules/board { Board }
import ../rules/moves
import ./puzzle { Puzzle }

// The puzzle's solution wins, and nothing shorter does. This tries every position, without the
// solver or its idea of which positions are alike.
pub fn has_exact_par(puzzle: Puzzle) -> Bool {
  var board = puzzle.board
  for move in puzzle.solution { board = moves.after(copy board, move) else return false }

  if not board.is_solved() or puzzle.board.is_solved() { return false }

  var reached = Set.of([puzzle.board])
  for _ in 1..puzzle.par() {
    var further = Set<Board>()
    for position in reached {
      for move in moves.candidates(position) {
        next = moves.after(position, move) else continue
        if next.is_solved() { return false }
        further.add(next)
      }
    }

    reached = further
  }

  true
}

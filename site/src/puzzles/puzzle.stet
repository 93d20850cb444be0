import ../rules/board { Board }
import ../rules/moves { Move }

// A board to solve, and one of its shortest solutions.
pub data Puzzle { title: Text, tip: Text, board: Board, solution: List<Move> }

pub fn Puzzle.par(self) -> Int { @solution.size }

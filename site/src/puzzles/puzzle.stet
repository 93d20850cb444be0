import ../rules/board { Board }
import ../rules/moves { Move }

// A board to solve, and one of its shortest solutions. If that couldn't be settled for a made
// puzzle, the solution is its maker's best, which then stands in for par.
pub data Puzzle {
  title: Text,
  tip: Text,
  board: Board,
  solution: List<Move>,
  is_par_exact: Bool = true,
}

pub fn Puzzle.par(self) -> Int { @solution.size }

pub fn Puzzle.stars_for(self, moves: Int) -> Int { stars(moves, @par()) }

// Par earns three stars, up to two moves more earn two, and any other solution earns one.
pub fn stars(moves: Int, par: Int) -> Int {
  if moves <= par { 3 } else if moves <= par + 2 { 2 } else { 1 }
}

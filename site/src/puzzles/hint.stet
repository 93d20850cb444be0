// Advice for a player who's stuck.
import ../rules/moves { Move }
import ../rules/solver { Line }
import ./puzzle { Puzzle }

// `moves_left` counts the suggested move.
pub type Hint = play(move: Move, moves_left: Int) | lost | unsure

pub fn Hint.move(self) -> Move? {
  if self is :play(move, _) { move } else { none }
}

// The search is limited, since the page stands still while it runs. The default takes about
// half a second.
pub fn hint_for(puzzle: Puzzle, line: Line, max_positions: Int = 25_000) -> Hint {
  made = line.moves.size
  if made < puzzle.par() and line.moves == puzzle.solution[..made] {
    return :play(puzzle.solution[made], puzzle.par() - made)
  }

  match solver.solve(line.board, max_positions) {
    :found(rest) => :play(rest.moves.first() else panic("it's solved already"), rest.moves.size)
    :impossible => :lost
    :gave_up => :unsure
  }
}

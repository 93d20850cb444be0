// Advice for a player who's stuck.
import ../rules/moves { Move }
import ../rules/solver { Line }
import ../rules/wins { effort_of_a_move }
import ./puzzle { Puzzle }

// `moves_left` counts the suggested move.
pub type Hint = play(move: Move, moves_left: Int) | lost | unsure

pub fn Hint.move(self) -> Move? {
  if self is :play(move, _) { move } else { none }
}

// The search is limited, since the page stands still while it runs. This takes about half a second.
const most_positions = 25_000

// A made board can be fuller than any numbered one, and then each position takes longer.
pub fn positions_to_search(puzzle: Puzzle) -> Int {
  min(most_positions, 700_000 / effort_of_a_move(puzzle.board))
}

pub fn hint_for(puzzle: Puzzle, line: Line, max_positions: Int = most_positions) -> Hint {
  made = line.moves.size
  if made < puzzle.par() and line.moves == puzzle.solution[..made] {
    return :play(puzzle.solution[made], puzzle.par() - made)
  }

  match solver.solve(line.board, max_positions) {
    :found(rest) => :play(rest.moves.first() else panic("it's solved already"), rest.moves.size)
    :impossible => :lost
    :gave_up => :unsure
  }
}

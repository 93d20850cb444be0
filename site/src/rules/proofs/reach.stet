// A move sends a bead one hole at most, so a search can leave out boards whose beads are too far.
import ../board { Board }
import ../moves { Move, after, candidates }
import ../wins { can_win_in, is_near, is_within }

pub proof fn beads_are_near(board: Board, moves: Size) {
  claim if can_win_in(board, moves) { is_near(board, moves) }
  decreases moves

  if moves == 0 or board.is_solved() { return }
  prove every move in candidates(board) {
    if after(board, move) is some(next) and can_win_in(next, moves - 1) { is_near(board, moves) }
  } by {
    if after(board, move) is some(next) {
      beads_are_near(next, moves - 1)
      one_step_back(board, next, moves)
    }
  }
}

proof fn one_step_back(board: Board, next: Board, steps: Size) {
  require steps > 0
  require next.cups == board.cups and next.beads.size == board.beads.size
  require every i, bead in board.beads { next.beads[i].is_within_a_step_of(bead) }
  claim if is_near(next, steps - 1) { is_near(board, steps) }
}

pub proof fn hook_is_no_nearer(board: Board, move: Move, moves: Size) {
  require move is :hook(_) and not is_near(board, moves)
  claim if after(board, move) is some(next) { not can_win_in(next, moves) }

  if after(board, move) is some(next) { beads_are_near(next, moves) }
}

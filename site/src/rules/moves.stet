// The two kinds of move as one type, for whatever has to list or replay them.
import ./board { Board }
import ./grid { Hole }
import ./hook { Hook }

pub type Move = pull(Hole) | hook(Hook)

pub fn Move.peg(self) -> Hole {
  match self {
    :pull(peg) => peg
    :hook(hook) => hook.peg
  }
}

// Every move that might be tried, including some that would be refused.
pub fn candidates(board: Board) -> List<Move> {
  hooks = board.pegs.filter(peg => board.is_spare(peg)).flat_map(peg => board.hooks_to(peg))
  board.pegs.map(peg => Move.pull(peg)) + hooks.map(hook => Move.hook(hook))
}

pub fn allowed_hooks(board: Board, peg: Hole) -> List<Hook> {
  board.hooks_to(peg).filter(hook => after(board, :hook(hook)) is not none)
}

// Returns none if the move is refused.
pub fn after(board: Board, move: Move) -> Board? {
  claim if result is some(left) {
    left.cups == board.cups and left.beads.size == board.beads.size
  }

  claim if result is some(left) {
    every i, bead in board.beads { left.beads[i].is_within_a_step_of(bead) }
  }

  claim if move is :hook(_) and result is some(left) { left.beads == board.beads }

  var next = board
  match move {
    :pull(peg) => _ = next.pull(peg) catch _ { return none }
    :hook(hook) => next.hook(hook) catch _ { return none }
  }

  next
}

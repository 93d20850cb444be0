// Boards and drafts for tests to start from.
import random { Rng }
import ../rules/board { Board }
import ../rules/grid { all_holes }
import ../rules/moves { Move }
import ../rules/notation { holes, pulls }
import ./draft { Draft }
import ./layout { Layout, Loop }

// A band round three pegs, and a bead that pulling E1 sends to E4. There's no cup yet.
pub fn triangle() -> Layout {
  Layout { pegs: holes("A6 E1 I6"), beads: holes("E3"), loops: [Loop(holes("A6 E1 I6"))] }
}

// A board with no cups, whose bands wander at random and have all the slack that they can.
pub fn random_board(edit rng: Rng, pegs: Int, beads: Int, bands: Int) -> Board {
  chosen = rng.sample(all_holes, pegs + beads)
  var layout = Layout { pegs: chosen[..pegs], beads: chosen[pegs..] }
  while layout.loops.size < bands {
    strung = Loop(rng.sample(layout.pegs, rng.between(2, pegs)))
    next = Layout { ..layout, loops: layout.loops + [Loop { ..strung, limit: strung.limit + 19 }] }
    _ = next.board() catch _ { continue }
    layout = next
  }

  layout.board()
}

// The triangle with its cup and its win, which is ready to share.
pub fn won_triangle() -> Draft {
  var draft = Draft(triangle())
  draft.put_cups(holes("E4"), pulls("E1"))
  draft
}

// Plays at random, and puts the cups where the beads end up. It's none if they haven't moved.
pub fn won_at_random(edit rng: Rng, start: Board, tries: Int) -> Draft? {
  var board = start, line = List<Move>()
  for _ in 0..tries {
    move = rng.choice(moves.candidates(board)) else break
    board = moves.after(copy board, move) else continue
    line.push(move)
  }

  var draft = Draft(Layout.of(start))
  draft.put_cups(board.beads, line) catch _ { return none }
  draft
}

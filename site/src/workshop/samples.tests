import random { Rng }
import ../rules/board { Board }
import ../rules/grid { all_holes }
import ../rules/helpers { holes }
import ./layout { Layout, Loop }

// The ticket's first board, before it has a cup.
pub fn triangle() -> Layout {
  Layout { pegs: holes("A6 E1 I6"), beads: holes("E3"), loops: [Loop(holes("A6 E1 I6"))] }
}

// A board with no cups, whose bands wander at random and have all the slack that they can.
pub fn random_board(edit rng: Rng, pegs: Int, beads: Int, bands: Int) -> Board {
  chosen = rng.sample(all_holes, pegs + beads)
  var layout = Layout { pegs: chosen[..pegs], beads: chosen[pegs..] }
  while layout.loops.size < bands {
    strung = Loop(rng.sample(layout.pegs, rng.between(2, pegs)))
    next = Layout { ..layout, loops: layout.loops + [Loop { ..strung, limit: strung.limit + 19 }] }
    _ = next.board() catch _ { continue }
    layout = next
  }

  layout.board()
}

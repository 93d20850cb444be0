// A puzzle that's being made.
import ../rules/board { Board }
import ../rules/grid { Hole }
import ../rules/moves { Move }
import ../rules/wins { winning_part, wins }
import ./layout { Change, Layout, is_buildable }
import ./title { cut_to_fit }

pub type Draft {
  pub readonly title: Text,
  pub readonly board: Board,
  pub readonly win: List<Move>?,
}
  claim is_buildable(@board)
  // The maker's win is always one on the board as it now stands.
  claim if @win is some(line) { wins(@board, line) and not @board.is_solved() }

// What keeps a draft from being shared.
pub type Lack = beads | bead_to_move | cups(Int) | fewer_cups(Int) | win

// The beads are in the holes that they started in, so there would be nothing to solve.
pub data Unmoved {}

// Fails if the layout isn't a board.
pub fn Draft.new(layout: Layout) -> Draft { Draft { title: "", board: layout.board(), win: none } }

pub fn Draft.blank() -> Draft {
  Draft(Layout {}) catch _ { panic("an empty board is lawful") }
}

pub fn Draft.retitle(edit self, typed: Str) {
  claim @board == old @board and @win == old @win

  @title = cut_to_fit(typed)
}

pub fn Draft.change(edit self, change: Change) {
  claim if fails { identical(self, old self) }
  claim @title == old @title and (@board == old @board or @win is none)

  @rebuild(Layout.of(@board).after(change).board())
}

fn Draft.rebuild(edit self, board: Board) {
  proved require is_buildable(board)

  if board != @board { self = Draft { title: @title, board, win: none } }
}

// Keeps these moves as the maker's win, if they do win, and are the fewest so far.
pub fn Draft.note_win(edit self, line: [Move]) {
  claim @board == old @board and @title == old @title
  claim if wins(@board, line) and not @board.is_solved() {
    @win is some(kept) and kept.size <= line.size
  }

  if @board.is_solved() { return }
  part = winning_part(@board, line) else return
  if @win is some(kept) and kept.size <= part.size { return }
  @win = part
}

// Replaces the cups with one under each bead, given the moves that sent the beads there.
pub fn Draft.put_cups(edit self, beads: [Hole], line: [Move]) fails Unmoved {
  claim if fails { identical(self, old self) } else { is_permutation(@board.cups, beads) }

  board = Layout { ..Layout.of(@board), cups: beads }.board() catch _ {
    panic("a board has room for a cup under each bead")
  }

  if board.is_solved() { fail Unmoved {} }
  @rebuild(board)
  @note_win(line)
}

pub fn Draft.lacks(self) -> List<Lack> {
  claim result.is_empty() == (@win is not none and @board.cups.size == @board.beads.size)

  (beads, cups) = (@board.beads.size, @board.cups.size)
  var lacks = List<Lack>()
  if @board.is_solved() {
    lacks.push(if beads == 0 { :beads } else { :bead_to_move })
  }

  if cups < beads { lacks.push(:cups(beads - cups)) }
  if cups > beads and beads > 0 { lacks.push(:fewer_cups(cups - beads)) }
  if @win is none { lacks.push(:win) }
  lacks
}

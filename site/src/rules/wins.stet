// Whether some moves win a board, and whether fewer could.
import ./board { Board }
import ./grid { Hole }
import ./moves { Move, after, candidates }
import ./proofs/reach

// The moves are ones that the page offers, none is refused, and they leave every bead in a cup.
pub spec fn wins(board: Board, line: [Move]) -> Bool {
  if line.size == 0 { return board.is_solved() }
  candidates(board).has(line[0]) and after(board, line[0]) is some(next) and wins(next, line[1..])
}

// Plays the moves until every bead is in a cup, and returns those that it took. It's none if one is
// refused first, or if they run out.
pub fn winning_part(board: Board, line: [Move]) -> List<Move>? {
  claim if result is some(part) { wins(board, part) and part.size <= line.size }
  claim if wins(board, line) { result is not none }

  if board.is_solved() { return [] }
  move = try line.first()
  if not candidates(board).has(move) { return none }
  [move] + try winning_part(try after(board, move), line[1..])
}

// Some way of playing wins in this many moves, or fewer.
pub spec fn can_win_in(board: Board, moves: Int) -> Bool {
  decreases moves

  if moves < 0 { return false }
  if board.is_solved() { return true }
  any move in candidates(board) {
    after(board, move) is some(next) and can_win_in(next, moves - 1)
  }
}

pub fn is_within(bead: Hole, cup: Hole, steps: Size) -> Bool {
  -steps <= cup.x - bead.x <= steps and -steps <= cup.y - bead.y <= steps
}

// Every bead has a cup within this many holes of it.
pub fn is_near(board: Board, steps: Size) -> Bool {
  board.beads.all(bead => board.cups.any(cup => is_within(bead, cup, steps)))
}

// A win, and whether it's known that none is shorter.
pub data Best { moves: List<Move>, is_shortest: Bool }

// Looks for a shorter win than one that's known, for as long as the effort lasts. Unlike the
// solver, this only takes two positions as one if they're equal, so its answer can be proved.
pub fn improve(board: Board, known: [Move], effort: Int) -> Best {
  proved require wins(board, known)
  claim wins(board, result.moves) and result.moves.size <= known.size
  claim if result.is_shortest { not can_win_in(board, result.moves.size - 1) }
  claim result.is_shortest or result.moves == known

  var search = Search { dead_ends: Map(), effort }
  for length in 0..known.size {
    invariant not can_win_in(board, length - 1)

    found = search.win_in(board, length) catch _ {
      return Best { moves: known, is_shortest: false }
    }

    if found is some(moves) { return Best { moves, is_shortest: true } }
  }

  Best { moves: known, is_shortest: true }
}

type Search { dead_ends: Map<Board, Int>, effort: Int }
  claim every board, moves in @dead_ends { not can_win_in(board, moves) }

data Exhausted {}

fn Search.win_in(edit self, board: Board, moves: Size) -> List<Move>? fails Exhausted {
  claim if succeeds and result is none { not can_win_in(board, moves) }
  claim if succeeds and result is some(line) { wins(board, line) and line.size <= moves }

  if board.is_solved() { return [] }
  proof reach.beads_are_near(board, moves)
  if moves == 0 or not is_near(board, moves) or @dead_ends.get(board) == moves { return none }

  // A hook moves no beads, so there has to be a move to spare for it.
  can_hook = is_near(board, moves - 1)
  tries = candidates(board)
  for at, move in tries {
    invariant every tried in tries[..at] {
      if after(board, tried) is some(next) { not can_win_in(next, moves - 1) }
    }

    @effort -= effort_of_a_move(board)
    if @effort < 0 { fail Exhausted {} }
    if move is :hook(_) and not can_hook {
      proof reach.hook_is_no_nearer(board, move, moves - 1)
      continue
    }

    next = after(board, move) else continue
    if @win_in(next, moves - 1) is some(rest) { return [move] + rest }
  }

  @dead_ends[board] = moves
  none
}

// A move takes time in proportion to this, roughly.
pub fn effort_of_a_move(board: Board) -> Int {
  board.pegs.size + board.bands.sum(band => band.wraps.size)
}

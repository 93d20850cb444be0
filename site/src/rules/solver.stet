// A breadth-first search of the positions that a board can reach.
import ./board { Board }
import ./grid { Hole }
import ./listing { in_order, starting_at }
import ./moves { Move }
import ./wrap { Wrap }

// A position, and the moves that led to it.
pub data Line { board: Board, moves: List<Move> }

pub type Answer = found(Line) | impossible | gave_up

// What two positions share if they play alike. Beads are interchangeable, and a band's wraps may be
// listed from any of its pegs.
data Fingerprint { pegs: List<Hole>, beads: List<Hole>, bands: List<List<Wrap>> }

fn fingerprint(board: Board) -> Fingerprint {
  // Nothing is forgotten but the beads' order, and where each band's list starts.
  claim result.pegs == board.pegs and is_permutation(result.beads, board.beads)
  claim result.bands.size == board.bands.size
  claim every i, band in board.bands {
    any start in 0..=band.wraps.size { result.bands[i] == starting_at(band.wraps, start) }
  }

  bands = board.bands.map(band => in_order(band.wraps))
  Fingerprint { pegs: board.pegs, beads: board.beads.sorted(), bands }
}

// Shows `is_goal` each position once, nearest first, and gives up after `max_positions` of them.
pub fn search(start: Board, max_positions: Int, is_goal: fn(Line) -> Bool) -> Answer {
  var queue = Deque<Line>(), seen = Set.of([fingerprint(start)])
  first = Line { board: start, moves: [] }
  if is_goal(first) { return :found(first) }
  queue.push_back(first)
  while queue.pop_front() is some(line) {
    for move in moves.candidates(line.board) {
      board = moves.after(line.board, move) else continue
      if not seen.add(fingerprint(board)) { continue }
      if seen.size > max_positions { return :gave_up }
      next = Line { board, moves: line.moves + [move] }
      if is_goal(next) { return :found(next) }
      queue.push_back(next)
    }
  }

  :impossible
}

pub fn solve(board: Board, max_positions: Int) -> Answer {
  search(board, max_positions, line => line.board.is_solved())
}

// A plain search, for tests to compare with the solver. It only takes two boards as one if they're
// equal in every detail.
import ./board { Board }
import ./grid { Hole }
import ./moves
import ./wrap { Wrap }

// Every board that play can reach, nearest first, with the fewest moves that reach it.
pub fn reachable(start: Board) -> Map<Board, Int> {
  var depths = Map<Board, Int>(), nearest: List<Board> = [start], depth = 0
  while not nearest.is_empty() {
    var further = List<Board>()
    for board in nearest {
      if depths.has(board) { continue }
      depths[board] = depth
      further.append(moves.candidates(board).filter_map(move => moves.after(board, move)))
    }

    nearest = further
    depth += 1
  }

  depths
}

// What a player can see of a position. Each band is listed from every one of its wraps.
pub data Look { pegs: List<Hole>, beads: List<Hole>, bands: List<List<List<Wrap>>> }

pub fn look(board: Board) -> Look {
  bands = board.bands.map(band => {
    List.filled_by(band.wraps.size, i => band.wraps[i..] + band.wraps[..i]).sorted()
  })

  Look { pegs: board.pegs.sorted(), beads: board.beads.sorted(), bands }
}

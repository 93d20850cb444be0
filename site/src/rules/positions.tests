// The positions that play can reach, for tests to try.
import random { Rng }
import ./band { Band }
import ./board { Board }
import ./grid { Hole }
import ./moves
import ./notation { lawful_board }
import ./wrap { Wrap }

// Every board that play can reach, nearest first, with the fewest moves that reach it. Unlike the
// solver, this only takes two boards as one if they're equal in every detail.
pub fn reachable(start: Board) -> Map<Board, Int> {
  var depths = Map<Board, Int>(), nearest: List<Board> = [start], depth = 0
  while not nearest.is_empty() {
    var further = List<Board>()
    for board in nearest {
      if depths.has(board) { continue }
      depths[board] = depth
      further.append(moves.candidates(board).filter_map(move => moves.after(board, move)))
    }

    nearest = further
    depth += 1
  }

  depths
}

// The boards of a long random game, which folds a band until several strands share a span. A peg
// that's pulled is put back if it's clear of the band, so that it can be hooked again.
pub fn foldings(edit rng: Rng, band: Band, pegs: [Hole]) -> List<Board> {
  var board = lawful_board(pegs, [band])
  var boards: List<Board> = [board]
  for _ in 0..40 {
    peg = pegs[rng.below(pegs.size)]
    move = if rng.choice(moves.allowed_hooks(board, peg)) is some(hook) {
      moves.Move.hook(hook)
    } else {
      moves.Move.pull(peg)
    }

    next = moves.after(board, move) else panic("the move was refused")
    if next.bands[0].wraps.size < 3 or next.bands[0].wraps.size > 12 { continue }
    board = Board.of(pegs, next.bands, [], []) else continue
    if not boards.has(board) { boards.push(board) }
  }

  boards
}

// What a player can see of a position. Each band is listed from every one of its wraps.
pub data Look { pegs: List<Hole>, beads: List<Hole>, bands: List<List<List<Wrap>>> }

pub fn look(board: Board) -> Look {
  bands = board.bands.map(band => {
    List.filled_by(band.wraps.size, i => band.wraps[i..] + band.wraps[..i]).sorted()
  })

  Look { pegs: board.pegs.sorted(), beads: board.beads.sorted(), bands }
}

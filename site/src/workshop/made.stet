// A made puzzle, as it's played.
import ../puzzles/puzzle { Puzzle }
import ../rules/band { Band }
import ../rules/board { Board }
import ../rules/grid { length_unit, names }
import ../rules/listing { listings }
import ../rules/wins { can_win_in, improve, wins }
import ../rules/wrap { Wrap }
import ./code
import ./layout { is_buildable }
import ./title

// How long to look for a shorter win. It's about half a second's work on the fullest board, which
// leaves room for a slower device.
const effort = 600_000

// Returns none if the link isn't a puzzle that can be played.
pub fn open(link_code: Str) -> Puzzle? {
  // Whoever wrote the link, it's a lawful board with something to solve.
  claim if result is some(puzzle) {
    is_buildable(puzzle.board)
      and puzzle.board.cups.size == puzzle.board.beads.size
      and not puzzle.board.is_solved()
  }

  // It can be won in the moves shown, and they're only called par if no win is shorter.
  claim if result is some(puzzle) { wins(puzzle.board, puzzle.solution) }
  claim if result is some(puzzle) and puzzle.is_par_exact {
    not can_win_in(puzzle.board, puzzle.par() - 1)
  }

  // Every draft that's ready to share opens, as the same board.
  claim if code.read(link_code) is some(draft) and draft.lacks().is_empty() {
    result is some(puzzle) and puzzle.board == draft.board
  }

  draft = try code.read(link_code)
  if not draft.lacks().is_empty() { return none }
  best = improve(draft.board, try draft.win, effort)
  count = best.moves.size.with_noun("move", "moves")
  tip = if best.is_shortest {
    "This board was made in the Workshop. It can be solved in {count}, and no fewer."
  } else {
    "This board was made in the Workshop. Its maker took {count}, and there may be a shorter way."
  }

  Puzzle {
    title: title.shown(draft.title),
    tip,
    board: draft.board,
    solution: best.moves,
    is_par_exact: best.is_shortest,
  }
}

// What results are saved under. It's the same for boards that look the same, but for their colors.
pub fn key_of(board: Board) -> Text {
  places = [board.pegs, board.beads, board.cups].map(holes => names(holes.sorted()))
  (places + board.bands.map(band => band_key(band)).sorted()).join(", ")
}

fn band_key(band: Band) -> Text {
  spellings = listings(band.wraps, _ => true).map(listed => spelling(listed))
  "{spellings.min() else ""} {band.limit / length_unit}"
}

// Each peg, and the side of it that the band passes.
fn spelling(wraps: [Wrap]) -> Text {
  wraps.map(wrap => "{wrap.peg.name()}{if wrap.is_clockwise() { "+" } else { "-" }}").join("")
}

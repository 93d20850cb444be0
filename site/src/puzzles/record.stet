// What each puzzle's number means, as text. The page doesn't use this: it's for the checks that a
// link or a saved result still names the same board.
import codec
import sha256
import ../rules/band { Band }
import ../rules/grid { length_unit, names }
import ./catalog { PuzzleNumber }

// The solution is left out, since any other that's as short would do.
fn record_of(number: PuzzleNumber) -> Text {
  puzzle = catalog.numbered(number)
  parts: List<Text> = [
    "pegs {names(puzzle.board.pegs.sorted())}",
    "bands {puzzle.board.bands.map(band => band_record(band)).join(", ")}",
    "beads {names(puzzle.board.beads.sorted())}",
    "cups {names(puzzle.board.cups.sorted())}",
    "par {puzzle.par()}",
  ]

  "{puzzle.title}: {parts.join("; ")}"
}

fn band_record(band: Band) -> Text {
  "{names(band.wraps.map(wrap => wrap.peg))} up to {band.limit / length_unit}"
}

pub fn digest_of(first: PuzzleNumber, last: PuzzleNumber) -> Text {
  var hash = sha256.Sha256()
  for number in first..=last { hash.add(record_of(number)) }
  codec.hex(hash.digest()[..8])
}

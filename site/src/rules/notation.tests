// Holes, moves, bands and boards, as tests write them.
import ./band { Band }
import ./board { Board }
import ./grid { Hole, all_holes, length_unit, names }
import ./moves { Move }

pub fn at(name: Str) -> Hole {
  all_holes.first_where(hole => hole.name() == name) else panic("there's no such hole")
}

// Reads a list such as "A1 C3".
pub fn holes(text: Str) -> List<Hole> {
  text.split(' ').list().filter(name => not name.is_empty()).map(name => at(name))
}

pub fn pulls(pegs: Str) -> List<Move> { holes(pegs).map(peg => Move.pull(peg)) }

// The band's pegs in order, starting from the one that's furthest left.
pub fn pegs_of(band: Band) -> Text {
  pegs = band.wraps.map(wrap => wrap.peg)
  List.filled_by(pegs.size, i => names(pegs[i..] + pegs[..i])).min() else ""
}

// A board whose pegs are the bands' corners and the spares.
pub fn board_of(
  bands: [Str],
  spares: Str = "",
  beads: Str = "",
  cups: Str = "",
  limit: Int = 99,
) -> Board {
  pegs = all_holes.filter(hole => holes("{bands.join(" ")} {spares}").has(hole))
  loops = bands.map(corners => Band.around(holes(corners), limit * length_unit))
  lawful_board(pegs, loops, beads: holes(beads), cups: holes(cups))
}

pub fn lawful_board(pegs: [Hole], bands: [Band], beads: [Hole] = [], cups: [Hole] = []) -> Board {
  Board.of(pegs, bands, beads, cups) else panic("that isn't a lawful board")
}

// Puzzles that are drawn as text.
import ../rules/band { Band }
import ../rules/board { Board }
import ../rules/grid { Hole, all_holes, length_unit }
import ../rules/hook { Hook }
import ../rules/moves { Move }
import ./puzzle { Puzzle }

pub data Sketch {
  title: Text,
  tip: Text,
  // A capital letter is a peg, `*` is a bead, `u` is a cup, and `@` is a bead in a cup.
  picture: Text,
  // Each band is its pegs, clockwise, and the length that it can be stretched to, as in "ABC 14".
  bands: List<Text>,
  // "A" pulls that peg, and "2ABC" takes the second band's span from A to C, and hooks it over B.
  solution: Text,
}

pub fn Sketch.puzzle(self) -> Puzzle {
  solution = @solution.split(' ').list().map(word => @move(word))
  Puzzle { title: @title, tip: @tip, board: @board(), solution }
}

fn Sketch.board(self) -> Board {
  pegs = @holes_marked(mark => mark is 'A'..='Z')
  beads = @holes_marked(mark => mark is '*' | '@')
  cups = @holes_marked(mark => mark is 'u' | '@')
  bands = @bands.map(text => @band(text))
  Board.of(pegs, bands, beads, cups) else panic("the sketch isn't a lawful board")
}

fn Sketch.move(self, word: Str) -> Move {
  match word.bytes {
    [peg] => :pull(@peg(peg))
    [band, from, peg, to] =>
      :hook(Hook { band: band - '1', from: @peg(from), to: @peg(to), peg: @peg(peg) })
    else => panic("that isn't a move")
  }
}

fn Sketch.peg(self, letter: u8) -> Hole {
  @holes_marked(mark => mark == letter).first() else panic("the sketch has no such peg")
}

fn Sketch.band(self, text: Str) -> Band {
  (letters, some(digits)) = text.cut(' ') else panic("a band needs a limit")
  limit = digits.to_int() else panic("a band's limit is a whole number")
  Band.around(letters.bytes.map(letter => @peg(letter)), limit * length_unit)
}

fn Sketch.holes_marked(self, is_wanted: fn(u8) -> Bool) -> List<Hole> {
  marks = @picture.bytes.filter(mark => not mark.is_space())
  if marks.size != all_holes.size { panic("a sketch needs a mark for each hole") }
  var found = List<Hole>()
  for i, mark in marks {
    if is_wanted(mark) { found.push(all_holes[i]) }
  }

  found
}

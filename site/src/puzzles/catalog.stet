// The puzzles by number. The chapters come first, and each number after them seeds a new board.
import ./generator
import ./hooking
import ./pulling
import ./puzzle { Puzzle }
import ./sketch { Sketch }
import ./tangles

pub type PuzzleNumber = Int where 1 <= it <= 9999

pub data Chapter { key title: Text, first: PuzzleNumber, last: PuzzleNumber }

const sketches: List<Sketch> = pulling.sketches + hooking.sketches + tangles.sketches

pub const chapters: List<Chapter> = [
  Chapter { title: "Pulling", first: 1, last: 6 },
  Chapter { title: "Hooking", first: 7, last: 12 },
  Chapter { title: "Tangles", first: 13, last: 18 },
]

pub const first_endless: PuzzleNumber = sketches.size + 1

pub fn numbered(number: PuzzleNumber) -> Puzzle {
  if number < first_endless { sketches[number - 1].puzzle() } else { generator.generate(number) }
}

pub fn chapter_title(number: PuzzleNumber) -> Text {
  chapters.first_where(chapter => number <= chapter.last)?.title else "Endless"
}

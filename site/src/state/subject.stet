// What's being played, and what a win there does.
import ../puzzles/catalog { PuzzleNumber }
import ../puzzles/puzzle { Puzzle }
import ../rules/board { Board }
import ../rules/moves { Move }
import ../rules/plan { Plan }
import ../words
import ./bench
import ./progress
import ./shelf

pub type Source = numbered(PuzzleNumber) | made(code: Text)

pub fn Source.address(self) -> Href {
  match self {
    :numbered(number) => "?puzzle={number}"
    :made(code) => "?made={code}"
  }
}

// A puzzle, and where it came from.
pub data Opened { source: Source, puzzle: Puzzle }

pub fn Opened.number(self) -> PuzzleNumber? {
  if @source is :numbered(number) { number } else { none }
}

// A player plays a puzzle. A maker tries their draft, while the puzzle that they had open waits.
pub type Subject = puzzle(Opened) | draft(start: Board, waiting: Opened)

pub fn Subject.start(self) -> read Board {
  match self {
    :puzzle(opened) => opened.puzzle.board
    :draft(start, _) => start
  }
}

// A draft can start with nothing to solve. It can then be played, but never won.
pub fn Subject.is_won_at(self, board: Board) -> Bool {
  board.is_solved() and not @start().is_solved()
}

// A puzzle keeps the player's result, and a draft keeps the moves as its maker's win.
pub fn Subject.keep_win(self, line: [Move]) {
  match self {
    :puzzle(opened) => match opened.source {
      :numbered(number) => progress.record(number, line.size)
      :made(_) => shelf.record(opened.puzzle.board, line.size)
    }
    :draft(_, _) => bench.note_win(line)
  }
}

pub fn Subject.stars_for(self, moves_made: Int) -> Int? {
  match self {
    :puzzle(opened) => opened.puzzle.stars_for(moves_made)
    :draft(_, _) => none
  }
}

pub fn Subject.verdict(self, moves_made: Int) -> Text {
  match self {
    :puzzle(opened) => words.verdict(moves_made, opened.puzzle)
    :draft(_, _) => words.verdict_on_draft(moves_made)
  }
}

// What to say once no move could shift a bead. That's no loss to a maker, who can put the cups
// where the beads are.
pub fn Subject.dead_end(self, last_try: Plan?) -> Text {
  match self {
    :puzzle(_) => words.dead_end()
    :draft(_, _) => words.dead_end_in_draft(last_try)
  }
}

// What a half-played game is set aside under. A try has no such key, so it always starts afresh.
pub data GameKey { number: PuzzleNumber?, start: Board }

pub fn Subject.game_key(self) -> GameKey? {
  match self {
    :puzzle(opened) => GameKey { number: opened.number(), start: opened.puzzle.board }
    :draft(_, _) => none
  }
}

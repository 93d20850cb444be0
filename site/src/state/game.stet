// The puzzle that's being played, and its history.
import router
import extra/undo
import ../puzzles/catalog { PuzzleNumber }
import ../puzzles/puzzle { Puzzle }
import ../rules/board { Board }
import ../rules/moves { Move }
import ../rules/plan { Plan }
import ../rules/solver { Line }
import ../workshop/made
import ./bench
import ./progress
import ./shelf

pub type Source = numbered(PuzzleNumber) | made(code: Text)

pub fn Source.address(self) -> Href {
  match self {
    :numbered(number) => "?puzzle={number}"
    :made(code) => "?made={code}"
  }
}

// What the page was opened on.
var arrival: (Source, Puzzle) = made_in_address() else numbered_in_address()

pub var source = @arrival.0
pub var puzzle = @arrival.1
pub var line = Line { board: @puzzle.board, moves: [] }
var history = undo.History<Line>.new()

// The draft's board, while it's being tried in the puzzle's place.
pub var trial: Board? = none

// The games that were left unfinished, so that looking at another puzzle loses no moves.
var set_aside = Map<(PuzzleNumber?, Board), (Line, undo.History<Line>)>()

// The move that was just tried, whether it was made or refused.
pub var last_try: Plan? = none

pub live number: PuzzleNumber? = if @source is :numbered(found) { found } else { none }
pub live last_move: Plan? = if @last_try?.is_refused() == false { @last_try } else { none }
pub live board: Board = @line.board
pub live has_moved = not @line.moves.is_empty()

// A draft that starts with nothing to solve can be played, but never won.
pub live is_solved = @board.is_solved() and @trial?.is_solved() != true
pub live can_undo = @history.can_undo()
pub live can_redo = @history.can_redo()

fn made_in_address() -> (Source, Puzzle)? {
  code = try router.query("made")
  (Source.made(code), try made.open(code))
}

fn numbered_in_address() -> (Source, Puzzle) {
  wanted = number_in_address() else progress.first_unsolved(1)
  (Source.numbered(wanted), catalog.numbered(wanted))
}

fn number_in_address() -> PuzzleNumber? {
  text = try router.query("puzzle")
  PuzzleNumber.of(try text.to_int())
}

task list_opened_link {
  if @arrival.0 is :made(code) { shelf.add(code, @arrival.1) }
}

pub fn open(wanted: Source, found: Puzzle) {
  put_aside()
  @trial = none
  @source = wanted
  @puzzle = found
  (@line, @history) = @set_aside.swap_remove((@number, copy found.board))
    else (Line { board: found.board, moves: [] }, undo.History<Line>.new())
  @last_try = none
}

pub fn begin_trial(start: Board) {
  put_aside()
  @trial = start
  (@line, @history) = (Line { board: start, moves: [] }, undo.History<Line>.new())
  @last_try = none
}

fn put_aside() {
  if @trial is none and not @is_solved { @set_aside[(@number, @puzzle.board)] = (@line, @history) }
}

pub fn try_move(move: Move) {
  if @is_solved { return }
  @last_try = Plan(@board, move)
  next = moves.after(@board, move) else return
  @history.record(@line)
  @line = Line { board: next, moves: @line.moves + [move] }
  if not @is_solved { return }
  if @trial is not none { return bench.note_win(@line.moves) }
  match @source {
    :numbered(won) => progress.record(won, @line.moves.size)
    :made(_) => shelf.record(@puzzle.board, @line.moves.size)
  }
}

pub fn take_back() {
  @history.undo(edit @line)
  @last_try = none
}

pub fn redo() {
  @history.redo(edit @line)
  @last_try = none
}

// Starting over keeps the moves, so that Redo can replay them.
pub fn restart() {
  while @history.can_undo() { @history.undo(edit @line) }
  @last_try = none
}

// The game that's being played, and its history.
import router
import extra/undo
import ../puzzles/catalog { PuzzleNumber }
import ../rules/board { Board }
import ../rules/moves { Move }
import ../rules/plan { Plan }
import ../rules/solver { Line }
import ../workshop/made
import ./progress
import ./shelf
import ./subject { GameKey, Opened, Subject }

// What the page was opened on.
var arrival: Opened = made_in_address() else numbered_in_address()

pub var subject = Subject.puzzle(@arrival)
pub var line = Line { board: @arrival.puzzle.board, moves: [] }
var history = undo.History<Line>.new()

// The games that were left unfinished, so that looking at another puzzle loses no moves.
var set_aside = Map<GameKey, (Line, undo.History<Line>)>()

// The move that was just tried, whether it was made or refused.
pub var last_try: Plan? = none

// The puzzle that the Workshop offers to copy. It needn't be the board that's showing.
pub live last_opened: Opened = match @subject {
  :puzzle(opened) | :draft(_, opened) => opened
}

pub live last_move: Plan? = if @last_try?.is_refused() == false { @last_try } else { none }
pub live board: Board = @line.board
pub live has_moved = not @line.moves.is_empty()
pub live is_solved = @subject.is_won_at(@board)
pub live can_undo = @history.can_undo()
pub live can_redo = @history.can_redo()

// It takes a band and three pegs to make a corner that has any area to sweep.
pub live is_dead_end = @board.bands.all(band => band.wraps.is_empty()) or @board.pegs.size < 3

fn made_in_address() -> Opened? {
  code = try router.query("made")
  Opened { source: :made(code), puzzle: try made.open(code) }
}

fn numbered_in_address() -> Opened {
  number = number_in_address() else progress.first_unsolved(1)
  Opened { source: :numbered(number), puzzle: catalog.numbered(number) }
}

fn number_in_address() -> PuzzleNumber? {
  text = try router.query("puzzle")
  PuzzleNumber.of(try text.to_int())
}

task list_opened_link {
  if @arrival.source is :made(code) { shelf.add(code, @arrival.puzzle) }
}

// Sets the present game aside, and takes up this one where it was left.
pub fn switch_to(next: Subject) {
  if not @is_solved and @subject.game_key() is some(key) { @set_aside[key] = (@line, @history) }
  (@line, @history) =
    take_up(next) else (Line { board: next.start(), moves: [] }, undo.History<Line>.new())
  @subject = next
  @last_try = none
}

fn take_up(wanted: Subject) -> (Line, undo.History<Line>)? {
  @set_aside.swap_remove(try wanted.game_key())
}

pub fn try_move(move: Move) {
  if @is_solved { return }
  @last_try = Plan(@board, move)
  next = moves.after(@board, move) else return
  @history.record(@line)
  @line = Line { board: next, moves: @line.moves + [move] }
  if @is_solved { @subject.keep_win(@line.moves) }
}

pub fn take_back() {
  @history.undo(edit @line)
  @last_try = none
}

pub fn redo() {
  @history.redo(edit @line)
  @last_try = none
}

// Starting over keeps the moves, so that Redo can replay them.
pub fn restart() {
  while @history.can_undo() { @history.undo(edit @line) }
  @last_try = none
}

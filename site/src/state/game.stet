// The puzzle that's being played, and its history.
import router
import extra/undo
import ../puzzles/catalog { PuzzleNumber }
import ../rules/board { Board }
import ../rules/moves { Move }
import ../rules/plan { Plan }
import ../rules/solver { Line }
import ./progress

pub var number: PuzzleNumber = number_in_address() else progress.first_unsolved(1)
pub var puzzle = catalog.numbered(@number)
pub var line = Line { board: @puzzle.board, moves: [] }
var history = undo.History<Line>.new()

// The games that were left unfinished, so that looking at another puzzle loses no moves.
var set_aside = Map<PuzzleNumber, (Line, undo.History<Line>)>()

// The move that was just tried, whether it was made or refused.
pub var last_try: Plan? = none

pub live last_move: Plan? = if @last_try?.is_refused() == false { @last_try } else { none }
pub live board: Board = @line.board
pub live is_solved = @board.is_solved()
pub live can_undo = @history.can_undo()
pub live can_redo = @history.can_redo()

fn number_in_address() -> PuzzleNumber? {
  text = try router.query("puzzle")
  PuzzleNumber.of(try text.to_int())
}

// The address always names the puzzle, so that it can be reloaded or sent to a friend.
task show_number_in_address {
  restart on @number

  router.replace("?puzzle={@number}")
}

pub fn open(wanted: PuzzleNumber) {
  if not @is_solved { @set_aside[@number] = (@line, @history) }
  @number = wanted
  @puzzle = catalog.numbered(wanted)
  (@line, @history) = @set_aside.swap_remove(wanted)
    else (Line { board: @puzzle.board, moves: [] }, undo.History<Line>.new())
  @last_try = none
}

pub fn try_move(move: Move) {
  if @is_solved { return }
  @last_try = Plan(@board, move)
  next = moves.after(@board, move) else return
  @history.record(@line)
  @line = Line { board: next, moves: @line.moves + [move] }
  if @is_solved { progress.record(@number, @line.moves.size) }
}

pub fn take_back() {
  @history.undo(edit @line)
  @last_try = none
}

pub fn redo() {
  @history.redo(edit @line)
  @last_try = none
}

// Starting over keeps the moves, so that Redo can replay them.
pub fn restart() {
  while @history.can_undo() { @history.undo(edit @line) }
  @last_try = none
}

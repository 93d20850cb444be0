// The Workshop's draft, its history, and what the maker has in hand.
import storage
import extra/undo
import ../rules/board { Board }
import ../rules/grid { Hole }
import ../rules/moves { Move }
import ../rules/solver { Line }
import ../workshop/code
import ../workshop/draft { Draft }
import ../workshop/layout { Change, Fault, Layout, Piece, check_route }
import ../workshop/position
import ../workshop/remarks { Remark }
import ../workshop/title

live saved = storage.slot("pull-the-peg.draft", "", on.outside_change: follow_other_tab())

pub live draft: Draft = code.read_saved(@saved.value) else Draft.blank()
var history = undo.History<Draft>.new(max_steps: Size.largest())

pub live can_undo = @history.can_undo() or not @route.is_empty()
pub live can_redo = @history.can_redo()

// Typing the title, or sliding a limit, is one step to undo however many values it goes through.
type Run = typing | sliding(band: Int)
var run: Run? = none

pub var tool = Piece.peg

// The pegs of the band that's being strung.
pub var route: List<Hole> = []

// What the last edit did, or why it was refused.
pub var remark: Remark? = none

// Undo mustn't erase what another tab has done.
fn follow_other_tab() {
  @history.clear()
  let_go()
}

pub fn let_go() {
  @route = []
  move_on()
}

pub fn move_on() {
  @remark = none
  @run = none
}

pub fn choose(wanted: Piece) {
  let_go()
  @tool = wanted
}

pub fn press(hole: Hole) {
  match @tool {
    :peg => change(:toggle(:peg, hole))
    :bead => change(:toggle(:bead, hole))
    :cup => change(:toggle(:cup, hole))
    :band => string_to(hole)
  }
}

// The last peg is taken back, the first closes the loop, and any other is added.
fn string_to(peg: Hole) {
  @remark = none
  if @route.last() == peg { return @route.truncate(@route.size - 1) }
  if @route.first() == peg { return close_loop() }
  longer = @route + [peg]
  check_route(longer, @draft.board.bands.size, @draft.board.pegs) catch fault {
    return refuse(:string(longer), fault)
  }

  @route = longer
}

pub fn close_loop() { change(:string(@route)) }

pub fn change(wanted: Change) {
  var next = copy @draft
  next.change(wanted) catch fault { return refuse(wanted, fault) }
  said = remarks.done(wanted, @draft.board)
  step_to(next, if wanted is :set_limit(band, _) { Run.sliding(band) } else { none })
  @remark = said
}

fn refuse(wanted: Change, fault: Fault) { @remark = remarks.refused(wanted, fault, @draft.board) }

pub fn retitle(typed: Str) {
  var next = copy @draft
  next.retitle(typed)
  step_to(next, Run.typing)
  if next.title != typed {
    @remark = Remark {
      text: "A title can have up to {title.most_characters} characters.",
      is_refusal: true,
    }
  }
}

pub fn end_run() { @run = none }

pub fn start_from(layout: Layout) {
  step_to(Draft(layout) catch _ { panic("every puzzle's board can be built") }, none)
  @tool = :peg
}

pub fn start_from_position(board: Board, titled: Str) {
  var copied = position.as_draft(board)
  copied.draft.retitle(titled)
  step_to(copied.draft, none)
  @tool = :peg
  @remark = remarks.copied(copied.differences)
}

// A win isn't an edit, so it's no step to undo.
pub fn note_win(moves: [Move]) {
  var next = copy @draft
  next.note_win(moves)
  save(next)
}

// Returns false if that's refused.
pub fn put_cups(played: Line) -> Bool {
  var next = copy @draft
  next.put_cups(played.board.beads, played.moves) catch _ {
    @remark = remarks.unmoved(played.board)
    return false
  }

  step_to(next, none)
  @remark = remarks.cups_put(next)
  true
}

fn step_to(next: Draft, part_of: Run?) {
  @route = []
  @remark = none
  if next == @draft { return }
  if part_of is none or part_of != @run { @history.record(@draft) }
  @run = part_of
  save(next)
}

fn save(next: Draft) { @saved.set(code.write(next)) }

// While a band is being strung, this takes back its last peg.
pub fn take_back() {
  if @route.pop() is not none { return }
  var earlier = copy @draft
  if @history.undo(edit earlier) { restore(earlier) }
}

pub fn redo() {
  var later = copy @draft
  if @history.redo(edit later) { restore(later) }
}

// A step that only changed the title doesn't take a later win with it.
fn restore(take other: Draft) {
  if other.board == @draft.board and @draft.win is some(win) { other.note_win(win) }
  @route = []
  save(other)
}

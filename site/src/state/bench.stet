// The Workshop's draft, its history, and what the maker has in hand.
import storage
import extra/undo
import ../rules/board { Board }
import ../rules/grid { Hole }
import ../rules/moves { Move }
import ../rules/solver { Line }
import ../workshop/code
import ../workshop/draft { Draft }
import ../workshop/layout { Change, Fault, Layout, check_route }
import ../workshop/position
import ../workshop/remarks { Remark }
import ../workshop/tool { Tool }

live saved = storage.slot("pull-the-peg.draft", "", on.outside_change: follow_other_tab())

pub live draft: Draft = code.read_saved(@saved.value) else Draft.blank()
var history = undo.History<Draft>.new(max_steps: Size.largest())

pub live can_undo = @history.can_undo() or not @route.is_empty()
pub live can_redo = @history.can_redo()

// Typing the title, or sliding a limit, is one step to undo however many values it goes through.
type Run = typing | sliding(band: Int)
var run: Run? = none

pub var tool = Tool.piece(:peg)

// The pegs of the band that's being strung.
pub var route: List<Hole> = []

// What the last edit did, or why it was refused.
pub var remark: Remark? = none

// Undo mustn't erase what another tab has done.
fn follow_other_tab() {
  @history.clear()
  empty_hands()
}

// For when the maker is done with the title or a slider. Their next edit is then another step to
// undo, even if it's to the same thing.
pub fn end_undo_step() { @run = none }

// For when the maker has turned to something else, so that the last remark is out of date. A band
// that's half strung stays in hand.
pub fn clear_remark() { @remark = none }

// For when the maker lets go, changes tool, or loses the draft to another tab. This does both of
// the above, and also drops a band that's half strung.
pub fn empty_hands() {
  end_undo_step()
  clear_remark()
  @route = []
}

pub fn choose(wanted: Tool) {
  empty_hands()
  @tool = wanted
}

pub fn press(hole: Hole) {
  match @tool {
    :piece(piece) => change(:toggle(piece, hole))
    :band => string_to(hole)
  }
}

// The last peg is taken back, the first closes the loop, and any other is added.
fn string_to(peg: Hole) {
  @remark = none
  if @route.last() == peg { return @route.truncate(@route.size - 1) }
  if @route.first() == peg { return close_loop() }
  longer = @route + [peg]
  check_route(longer, @draft.board.bands.size, @draft.board.pegs) catch fault {
    return refuse(:string(longer), fault)
  }

  @route = longer
}

pub fn close_loop() { change(:string(@route)) }

pub fn change(wanted: Change) {
  var next = copy @draft
  next.change(wanted) catch fault { return refuse(wanted, fault) }
  said = remarks.done(wanted, @draft.board)
  step_to(next, if wanted is :set_limit(band, _) { Run.sliding(band) } else { none })
  @remark = said
}

fn refuse(wanted: Change, fault: Fault) { @remark = remarks.refused(wanted, fault, @draft.board) }

pub fn retitle(typed: Str) {
  var next = copy @draft
  next.retitle(typed)
  step_to(next, Run.typing)
  if next.title != typed { @remark = remarks.title_cut() }
}

pub fn start_from(layout: Layout) {
  step_to(Draft(layout) catch _ { panic("every puzzle's board can be built") }, none)
  @tool = :piece(:peg)
}

pub fn start_from_position(board: Board, titled: Str) {
  var copied = position.as_draft(board)
  copied.draft.retitle(titled)
  step_to(copied.draft, none)
  @tool = :piece(:peg)
  @remark = remarks.copied(copied.differences)
}

// A win isn't an edit, so it's no step to undo.
pub fn note_win(moves: [Move]) {
  var next = copy @draft
  next.note_win(moves)
  save(next)
}

// Returns false if that's refused.
pub fn put_cups(played: Line) -> Bool {
  var next = copy @draft
  next.put_cups(played.board.beads, played.moves) catch _ {
    @remark = remarks.unmoved(played.board)
    return false
  }

  step_to(next, none)
  @remark = remarks.cups_put(next)
  true
}

fn step_to(next: Draft, part_of: Run?) {
  @route = []
  @remark = none
  if next == @draft { return }
  if part_of is none or part_of != @run { @history.record(@draft) }
  @run = part_of
  save(next)
}

fn save(next: Draft) { @saved.set(code.write(next)) }

// While a band is being strung, this takes back its last peg.
pub fn take_back() {
  if @route.pop() is not none { return }
  var earlier = copy @draft
  if @history.undo(edit earlier) { restore(earlier) }
}

pub fn redo() {
  var later = copy @draft
  if @history.redo(edit later) { restore(later) }
}

// A step that only changed the title doesn't take a later win with it.
fn restore(take other: Draft) {
  if other.board == @draft.board and @draft.win is some(win) { other.note_win(win) }
  @route = []
  save(other)
}

// What the player is pointing at or has chosen, which isn't yet a move.
import ../drawing/grip { Grip }
import ../drawing/point { Point }
import ../puzzles/hint { Hint, hint_for, positions_to_search }
import ../puzzles/puzzle { Puzzle }
import ../rules/grid { Hole }
import ../rules/moves { Move }
import ../rules/plan { Plan }
import ./bench
import ./game
import ./motion
import ./sound

// The move of the control that's under the mouse, or that has the focus.
var pointed: Move? = none

// A peg that has had one press, and that a second will pull.
pub var chosen: Hole? = none

// The span that's being dragged, and the pointer that's dragging it.
pub var grip: Grip? = none
var pointer_id = 0

// A drag that's refused leaves the mouse on its peg, which mustn't hide the reason.
var dropped_on: Hole? = none

pub var advice: Hint? = none

pub live aim: Move? = aimed_move()

// What the board shows ahead of time. A refusal stays up until something else is aimed at.
pub live preview: Plan? = plan_to_show()

fn aimed_move() -> Move? {
  if @grip is some(held) { return Move.hook(try held.hook(game.board)) }
  if @pointed is not none { return @pointed }
  if @chosen is some(peg) { return Move.pull(peg) }
  (try @advice).move()
}

fn plan_to_show() -> Plan? {
  if game.is_solved { return none }
  if @aim is some(move) { return Plan(game.board, move) }
  if @advice is not none or @grip is not none { return none }
  tried = try game.last_try
  if tried.is_refused() { tried } else { none }
}

pub fn point_at(move: Move) { @pointed = move }

// The mouse only enters the peg that a drag ends on once the band is let go, and that isn't aiming.
pub fn hover(peg: Hole) {
  if @dropped_on.take() != peg { point_at(:pull(peg)) }
}

pub fn point_away(move: Move) {
  if @pointed == move { @pointed = none }
}

pub fn leave(peg: Hole) {
  if @pointed?.peg() == peg { @pointed = none }
}

// Steps round the moves at a spare peg. This is how a keyboard sees what each drag would do, even
// one that would be refused.
pub fn step_aim(peg: Hole, step: Int) {
  moves_here = [Move.pull(peg)] + game.board.hooks_to(peg).map(hook => Move.hook(hook))
  index = moves_here.find_where(move => @pointed == move) else 0
  @pointed = moves_here[(index + step).floor_mod(moves_here.size)]
}

// A first press only chooses the peg if it could be hooked instead, or if it's by a finger, which
// can't hover to see what the pull would do.
pub fn press(peg: Hole, is_finger: Bool = false) {
  if game.is_solved { return }
  if @pointed is some(:hook(hook)) and hook.peg == peg {
    play(:hook(hook))

    // A refused hook stays aimed at, so that another press doesn't pull the peg.
    if game.last_move is none { point_at(:hook(hook)) }
    return
  }

  needs_choosing = is_finger or not moves.allowed_hooks(game.board, peg).is_empty()
  if needs_choosing and @chosen != peg { @chosen = peg } else { play(:pull(peg)) }
}

pub fn pick_up(taken: Grip, id: Int) {
  if game.is_solved { return }
  let_go()
  @grip = taken
  @pointer_id = id
}

pub fn drag_to(pointer: Point, id: Int) {
  if @grip is some(held) and id == @pointer_id { @grip = held.moved_to(pointer, game.board) }
}

pub fn drop(id: Int) {
  if @grip is none or id != @pointer_id { return }
  move = @aim else return let_go()
  play(move)
  if game.last_move is none { @dropped_on = move.peg() }
}

// A button that's released over another window is never reported.
task drop_on_leaving {
  loop {
    await Window.wait_for(["blur"])
    @grip = none
  }
}

pub fn ask_for_hint(puzzle: Puzzle) {
  if game.is_solved { return }
  @advice = hint_for(puzzle, game.line, max_positions: positions_to_search(puzzle))
}

pub fn play(move: Move) {
  let_go()
  bench.clear_remark()
  game.try_move(move)
  motion.start()
  if game.last_try is some(plan) { sound.accompany(plan, game.board, game.is_solved) }
}

pub fn let_go() {
  @pointed = none
  @chosen = none
  @grip = none
  @dropped_on = none
  @advice = none
}

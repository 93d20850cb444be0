// What the player is pointing at or has chosen, which isn't yet a move.
import ../rules/grid { Hole }
import ../rules/moves { Move }
import ../rules/plan { Plan }
import ./game

// The move of the control that's under the mouse, or that has the focus.
var pointed: Move? = none

// A peg that has had one press, and that a second will pull.
pub var chosen: Hole? = none

pub live aim: Move? = @pointed else @chosen.map(peg => Move.pull(peg))

// What the board shows ahead of time. A refusal stays up until something else is aimed at.
pub live preview: Plan? = plan_to_show()

fn plan_to_show() -> Plan? {
  if game.is_solved { return none }
  if @aim is some(move) { return Plan(game.board, move) }
  tried = try game.last_try
  if tried.is_refused() { tried } else { none }
}

pub fn point_at(move: Move) { @pointed = move }

pub fn point_away(move: Move) {
  if @pointed == move { @pointed = none }
}

// A first press only chooses the peg if it could be hooked instead, or if it's by a finger, which
// can't hover to see what the pull would do.
pub fn press(peg: Hole, is_finger: Bool = false) {
  if game.is_solved { return }
  needs_choosing = is_finger or not moves.allowed_hooks(game.board, peg).is_empty()
  if needs_choosing and @chosen != peg { @chosen = peg } else { play(:pull(peg)) }
}

pub fn play(move: Move) {
  let_go()
  game.try_move(move)
}

pub fn let_go() {
  @pointed = none
  @chosen = none
}

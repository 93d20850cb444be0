// What the page says about moves.
import ./rules/board { Board, Pull }
import ./rules/flick { Flick }
import ./rules/plan { Plan }

// Says what a move would do to this board.
pub fn forecast(plan: Plan, board: Board) -> Text {
  match plan {
    :pull(pull) if plan.is_refused() => "Can’t pull {pull.peg.name()}: beads would clash in {pull.clashes().map(hole => hole.name()).join(" and ")}."
    :pull(pull) if board.is_spare(pull.peg) => "{pull.peg.name()} is a spare peg."
    :pull(pull) => "Pull {pull.peg.name()}: {flicks(pull)}."
    else => ""
  }
}

// Says what a move has done.
pub fn report(plan: Plan) -> Text {
  match plan {
    :pull(pull) => "Pulled {pull.peg.name()}: {flicks(pull)}."
    else => ""
  }
}

fn flicks(pull: Pull) -> Text {
  struck = pull.flicks.filter(flick => flick.heading is not none)
  if struck.is_empty() { "no beads swept" } else { struck.map(flick => journey(flick)).join(", ") }
}

fn journey(flick: Flick) -> Text {
  if flick.is_blocked() { return "{flick.from.name()} blocked" }
  "{flick.from.name()} → {flick.to.name()}"
}

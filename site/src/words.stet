// What the page says about moves.
import ./puzzles/hint { Hint }
import ./puzzles/puzzle { Puzzle }
import ./rules/board { Board, Pull }
import ./rules/flick { Flick }
import ./rules/grid { length_unit }
import ./rules/hook { Hook, HookRefusal }
import ./rules/moves { Move }
import ./rules/plan { Plan }

// These match the colors in styles/pieces.css.
pub const band_names: List<Text> = ["red", "green", "violet", "orange"]

pub const how_to_pull = "Point at a peg, or tap it, to see its snap. Then press it to pull."
pub const how_to_hook = "Let go on a brass peg to hook the band over it."

// A length is rounded up, so that one that's over a limit never reads as within it.
pub fn length_text(length: Int) -> Text {
  tenths = length.ceil_div(length_unit / 10)
  "{tenths / 10}.{tenths % 10}"
}

// Says what a move would do to this board.
pub fn forecast(plan: Plan, board: Board) -> Text {
  match plan {
    :pull(pull) if plan.is_refused() => "Can’t pull {pull.peg.name()}: beads would clash in {pull.clashes().map(hole => hole.name()).join(" and ")}."
    :pull(pull) if not moves.allowed_hooks(board, pull.peg).is_empty() =>
      "{pull.peg.name()} is spare. Hook a band over it, or pull it out."
    :pull(pull) if board.is_spare(pull.peg) =>
      "{pull.peg.name()} is spare, but no band can be hooked over it. You can pull it out."
    :pull(pull) => "Pull {pull.peg.name()}: {flicks(pull)}."
    :hook(hook, band) => "Hook {hooking(hook)}: it stretches to {length_text(band.length())} of {band.limit / length_unit}."
    :refused_hook(hook, refusal) =>
      "Can’t hook {hooking(hook)}: {reason(refusal, board.bands[hook.band].limit)}."
  }
}

// Says what a move has done.
pub fn report(plan: Plan) -> Text {
  match plan {
    :pull(pull) => "Pulled {pull.peg.name()}: {flicks(pull)}."
    :hook(hook, _) => "Hooked {hooking(hook)}."
    :refused_hook(hook, _) => "Couldn’t hook {hooking(hook)}."
  }
}

pub fn advice(hint: Hint) -> Text {
  match hint {
    :play(move, moves_left) =>
      "Hint: {instruction(move)}. You can win in {moves_left.with_noun("move", "moves")}."
    :lost => "There’s no way to win from here. Undo a move, and ask again."
    :unsure => "No win turned up in a quick search. Undo a move, and ask again."
  }
}

fn instruction(move: Move) -> Text {
  match move {
    :pull(peg) => "pull {peg.name()}"
    :hook(hook) => "hook {hooking(hook)}, from {span(hook)}"
  }
}

pub fn par_label(puzzle: Puzzle) -> Str {
  if puzzle.is_par_exact { "Par" } else { "Maker's best" }
}

pub fn verdict(moves_made: Int, puzzle: Puzzle) -> Text {
  par = puzzle.par()
  remark: Text = if moves_made > par {
    "It can be done in {par}."
  } else if puzzle.is_par_exact {
    "Nobody can do it in fewer!"
  } else if moves_made == par {
    "That matches its maker!"
  } else {
    "That beats its maker, who took {par}!"
  }

  "Solved in {moves_made.with_noun("move", "moves")}. {remark}"
}

pub fn verdict_on_draft(moves_made: Int) -> Text {
  "You won your draft in {moves_made.with_noun("move", "moves")}."
}

const nothing_left = "Nothing is left that could move a bead."

pub fn dead_end() -> Text { "{nothing_left} Undo, or restart." }

pub fn dead_end_in_draft(last_try: Plan?) -> Text {
  if last_try is some(plan) { "{report(plan)} {nothing_left}" } else { nothing_left }
}

pub fn span(hook: Hook) -> Text {
  "{min(hook.from, hook.to).name()}–{max(hook.from, hook.to).name()}"
}

fn hooking(hook: Hook) -> Text { "the {band_names[hook.band]} band over {hook.peg.name()}" }

fn reason(refusal: HookRefusal, limit: Int) -> Text {
  match refusal {
    :no_span => "that part of the band has moved"
    :not_spare => "that peg already holds a band"
    :blocked(peg) => "the peg at {peg.name()} is in the way"
    :no_hold => "it wouldn’t make a corner there"
    :tangled => "it would cross itself"
    :too_long(length) =>
      "it would overstretch to {length_text(length)}, and its limit is {limit / length_unit}"
  }
}

fn flicks(pull: Pull) -> Text {
  struck = pull.flicks.filter(flick => flick.heading is not none)
  if struck.is_empty() { "no beads swept" } else { struck.map(flick => journey(flick)).join(", ") }
}

fn journey(flick: Flick) -> Text {
  if flick.is_blocked() { return "{flick.from.name()} blocked" }
  "{flick.from.name()} → {flick.to.name()}"
}

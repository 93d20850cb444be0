// What the Workshop says about edits and tries.
import ../rules/board { Board }
import ../rules/grid { Hole }
import ../words { band_names }
import ./draft { Draft, Lack }
import ./layout { Change, Fault }
import ./position { Difference }
import ./title
import ./tool { Tool }

// What the caption says, and any hole to mark. It warns if the maker didn't get just what they
// asked for, because an edit was refused, a title was cut short or a copy differs from its
// position.
pub data Remark { text: Text, is_warning: Bool = false, at: Hole? = none }

pub table instruction(tool: Tool) -> Str {
  :piece(:peg)  => "Press a hole to place a peg, or a peg to remove it."
  :piece(:bead) => "Press a hole to place a bead, or a bead to remove it."
  :piece(:cup)  => "Press a hole to place a cup, or a cup to remove it. A cup may lie under a peg or a bead."
  :band         => "Press pegs in order to string a band round them, and the first again to close the loop."
}

pub fn stringing(route: [Hole]) -> Text {
  so_far = "Stringing {listed(route)}."
  if route.size == 1 { return "{so_far} Press the next peg." }
  "{so_far} Press the next peg, or {route[0].name()} to close the loop."
}

// Says what a change has done, given the board as it was.
pub fn done(change: Change, board: Board) -> Remark {
  text: Text = match change {
    :string(pegs) => "Strung the {band_names[board.bands.size]} band round {listed(pegs)}."
    :unstring(band) if band < board.bands.size - 1 => "Removed the {band_names[band]} band. The {band_names[band + 1]} band is now {band_names[band]}."
    :unstring(band) => "Removed the {band_names[band]} band."
    :set_limit(band, limit) => "The {band_names[band]} band can stretch to {limit}."
    :toggle(piece, hole) if piece.holes_on(board).has(hole) =>
      "Removed the {piece.name} at {hole.name()}."
    :toggle(piece, hole) => "Placed a {piece.name} at {hole.name()}."
  }

  Remark { text }
}

pub fn refused(change: Change, fault: Fault, board: Board) -> Remark {
  (attempt, place): (Text, Hole?) = match change {
    :string(pegs) => ("string that band", pegs.last())
    :unstring(_) | :set_limit(_, _) => ("change that band", none)
    :toggle(piece, hole) if piece.holes_on(board).has(hole) =>
      ("remove the {piece.name} at {hole.name()}", hole)
    :toggle(piece, hole) => ("place a {piece.name} at {hole.name()}", hole)
  }

  at = match fault {
    :shared_hole(hole) | :repeated_peg(hole) | :missing_peg(_, hole) | :over_peg(_, hole) =>
      some(hole)
    else => place
  }

  Remark { text: "Can’t {attempt}: {reason(fault, board)}.", is_warning: true, at }
}

fn reason(fault: Fault, board: Board) -> Text {
  is_strung = fault is :missing_peg(band, _) | :over_peg(band, _) and band < board.bands.size
  match fault {
    :too_many(piece) => "a board can have at most {piece.most} {piece.name}s"
    :too_many_bands => "a board can have at most {layout.most_bands} bands"
    :shared_hole(hole) => "a {if board.pegs.has(hole) { "peg" } else { "bead" }} is there"
    :too_few_pegs => "it needs two or more pegs"
    :repeated_peg(peg) => "it already goes round {peg.name()}"
    :missing_peg(band, _) if is_strung => "it holds the {band_names[band]} band"
    :missing_peg(_, hole) => "there’s no peg at {hole.name()}"
    :over_peg(band, _) if is_strung => "the {band_names[band]} band runs over it"
    :over_peg(_, peg) => "it would run over the peg at {peg.name()}"
    :bad_limit(_) => "its limit has to be from its length to {layout.most_slack} above that"
  }
}

pub fn title_cut() -> Remark {
  Remark { text: "A title can have up to {title.most_characters} characters.", is_warning: true }
}

pub fn unmoved(board: Board) -> Remark {
  text = if board.beads.is_empty() {
    "Can’t put the cups here: there are no beads. Go back, and place one."
  } else {
    "Can’t put the cups here: the beads have to move first."
  }

  Remark { text, is_warning: true }
}

pub fn cups_put(draft: Draft) -> Remark {
  moves = draft.win?.size else panic("the moves sent the beads to those cups")
  cups = if draft.board.cups.size == 1 { "a cup" } else { "cups" }
  Remark {
    text: "Put {cups} at {listed(draft.board.cups)}. You’ve won in {moves.with_noun("move", "moves")}.",
  }
}

// Says how a draft differs from the position that it was copied from.
pub fn copied(differences: [Difference]) -> Remark {
  if differences.is_empty() { return Remark { text: "Copied the position." } }
  var text = "A draft can’t hold this position exactly."
  hanging = differences.count(it => it == :hanging)
  doubled = differences.count(it => it == :doubled)
  restrung = differences.filter_map(it => if it is :restrung(band) { band } else { none })
  lowered = differences.filter_map(it => if it is :lowered_limit(band) { band } else { none })
  if hanging > 0 {
    text.add(" Left out {hanging.with_noun("band", "bands")} that hung on one peg.")
  }

  if doubled > 0 {
    text.add(" Left out {doubled.with_noun("band", "bands")} that went round a peg twice.")
  }

  if not restrung.is_empty() {
    text.add(" Restrung the {colors(restrung, "band", "bands")}, which may now snap differently.")
  }

  if not lowered.is_empty() {
    text.add(" Lowered the {colors(lowered, "band’s limit", "bands’ limits")} to the most allowed.")
  }

  Remark { text, is_warning: true }
}

// As in "red band", or "red and green bands".
fn colors(bands: [Int], one: Str, several: Str) -> Text {
  "{bands.map(band => band_names[band]).join(" and ")} {if bands.size == 1 { one } else { several }}"
}

// What stands under the title during a try.
pub fn trial_tip(start: Board) -> Str {
  if start.beads.is_empty() { return "With no beads, this draft can’t be won." }
  if start.is_solved() {
    return "Every bead starts in a cup, so this draft can’t be won. Move them, and put the cups there."
  }

  "Land every bead in a cup. Or play until you like where they are, and put the cups there."
}

pub fn readiness(lacks: [Lack]) -> Text {
  if lacks.is_empty() { return "Ready to share." }
  "Not ready to share. It needs {lacks.map(lack => need(lack)).join(", and ")}."
}

fn need(lack: Lack) -> Text {
  match lack {
    :beads => "a bead"
    :bead_to_move => "a bead that starts outside the cups"
    :cups(count) => count.with_noun("more cup", "more cups")
    :fewer_cups(count) => count.with_noun("cup fewer", "cups fewer")
    :win => "a win on this board"
  }
}

fn listed(pegs: [Hole]) -> Text { pegs.map(peg => peg.name()).join(", ") }

expect copied([:hanging, :restrung(0), :restrung(2), :lowered_limit(1), :lowered_limit(2)]).text
  == "A draft can’t hold this position exactly. Left out 1 band that hung on one peg. "
    + "Restrung the red and violet bands, which may now snap differently. "
    + "Lowered the green and violet bands’ limits to the most allowed."

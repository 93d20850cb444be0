// The board in the Workshop.
import ../drawing/outline { Outline }
import ../drawing/point { line_through, picture_height, picture_width, placed_at }
import ../rules/board { Board }
import ../rules/grid { Hole, Step, all_holes }
import ../state/bench
import ./forecast { Refusal }
import ./pieces { Bead, Cup, Paints, PegHead, Pegboard, Rubber }

pub view DraftBoard() {
  // Tab stops at one hole, and the arrow keys go on from there.
  var stop = Hole { x: 4, y: 3 }
  var pointed: Hole? = none

  fn step_from(hole: Hole, step: Step) {
    if hole.after(step) is some(next) { Window.focus("hole-{next.name()}") }
  }

  <svg id="board" viewBox="0 0 {picture_width} {picture_height}" role="group" aria-label="Pegboard">
    <Paints/>
    <Pegboard/>
    <g class="scene">
      <Pieces board={bench.draft.board}/>
      <Route pointed={@pointed}/>
      if bench.remark?.at is some(hole) { <Refusal at={hole} key={hole.name()}/> }
    </g>
    for hole in all_holes key hole.name() {
      <g
        id="hole-{hole.name()}"
        class="spot"
        transform={placed_at(hole)}
        role="button"
        tabindex={if hole == @stop { 0 } else { -1 }}
        aria-label={label_of(hole, bench.draft.board)}
        on.pointerenter={if not event.touch { @pointed = hole }}
        on.pointerleave={@pointed = none}
        on.focus={
          @stop = hole
          @pointed = hole
        }
        on.blur={@pointed = none}
        on.click={bench.press(hole)}
        on.keydown={
          if event.alt or event.ctrl or event.meta { return }
          match event.key {
            "ArrowLeft" => step_from(hole, Step { x: -1 })
            "ArrowRight" => step_from(hole, Step { x: 1 })
            "ArrowUp" => step_from(hole, Step { y: -1 })
            "ArrowDown" => step_from(hole, Step { y: 1 })
            "Enter" | " " => if not event.repeat { bench.press(hole) }
            else => return
          }

          event.prevent_default()
        }
      >
        <rect class="reach" x="-50" y="-50" width="100" height="100"/>
        <circle class="halo" r="41"/>
      </g>
    }
  </svg>
}

fn label_of(hole: Hole, board: Board) -> Text {
  var label = "Hole {hole.name()}"
  if board.pegs.has(hole) { label.add(", peg") }
  if board.beads.has(hole) { label.add(", bead") }
  if board.cups.has(hole) { label.add(", cup") }
  label
}

view Pieces(board: Board) {
  for cup in board.cups key cup.name() { <Cup hole={cup} is_filled={board.beads.has(cup)}/> }
  for bead in board.beads key bead.name() { <Bead hole={bead}/> }
  for index in 0..board.bands.size {
    <Rubber index={index} path={Outline(board, index).path()}/>
  }
  for peg in board.pegs key peg.name() {
    is_spare = board.is_spare(peg)
    <g
      transform={placed_at(peg)}
      role="img"
      aria-label="{if is_spare { "Spare peg" } else { "Peg" }} {peg.name()}"
    >
      <PegHead is_spare={is_spare}/>
    </g>
  }
}

// The band that's being strung, whose loose end follows the pointer.
view Route(pointed: Hole?) {
  last = bench.route.last() else return

  <g class="route band-{bench.draft.board.bands.size}">
    <path class="strung" d={line_through(bench.route)}/>
    if pointed is some(hole) { <path class="hook-line" d={line_through([last, hole])}/> }
    for i, peg in bench.route key i {
      <g transform={placed_at(peg)}><circle r="20"/><text>"{i + 1}"</text></g>
    }
  </g>
}

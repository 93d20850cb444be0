// The board in play.
import ../drawing/grip { peg_reach }
import ../drawing/point { picture_height, picture_width, placed_at }
import ../rules/grid { Hole }
import ../rules/moves { Move }
import ../state/game
import ../state/hand
import ./bands { Bands, Handles, place_of }
import ./forecast { BeadMarks, NewCorner, RefusedHook, SweptAreas }
import ./pieces { Bead, Cup, Paints, PegHead, Pegboard }

pub view Playfield() {
  <svg
    id="board"
    viewBox="0 0 {picture_width} {picture_height}"
    role="group"
    aria-label="Pegboard"
    tabindex="-1"
    class.solved={game.is_solved}
    class.dragging={hand.grip is not none}
    on.pointermove={hand.drag_to(place_of(event), event.id)}
    on.pointerup={hand.drop(event.id)}
    on.pointercancel={hand.let_go()}
  >
    <Paints/>
    <g role="presentation" on.click={hand.let_go()}><Pegboard/></g>
    <g class="scene"><Scene/></g>
    <Handles/>
    for peg in game.board.pegs key peg.name() { <Peg peg={peg}/> }
    <g class="scene">
      if game.last_move is some(:pull(pull)) {
        <g class="pulled" key={pull.peg.name()} transform={placed_at(pull.peg)}>
          <PegHead is_spare={pull.snaps.all(snap => snap.slips.is_empty())}/>
        </g>
      }
      match hand.preview {
        some(:pull(pull)) => <BeadMarks pull={pull}/>
        some(:hook(hook, band)) => <NewCorner hook={hook} hooked={band}/>
        some(:refused_hook(hook, refusal)) => <RefusedHook hook={hook} refusal={refusal}/>
        none => {}
      }
    </g>
  </svg>
}

view Scene() {
  board = game.board

  if hand.preview is some(:pull(pull)) { <SweptAreas pull={pull}/> }
  for cup in board.cups key cup.name() { <Cup hole={cup} is_filled={board.beads.has(cup)}/> }
  for i, bead in board.beads key i { <Bead hole={bead}/> }
  <Bands/>
}

view Peg(peg: Hole) {
  // Not every browser says, in the click itself, that it came from a finger.
  var is_finger = false

  live move = Move.pull(peg)
  live is_spare = game.board.is_spare(peg)

  <g
    id="peg-{peg.name()}"
    class="peg"
    class.aimed={hand.aim?.peg() == peg}
    transform={placed_at(peg)}
    role="button"
    tabindex={if game.is_solved { -1 } else { 0 }}
    aria-label={if @is_spare { "Spare peg {peg.name()}" } else { "Peg {peg.name()}" }}
    on.pointerenter={if not event.touch { hand.hover(peg) }}
    on.pointerleave={hand.leave(peg)}
    on.focus={hand.point_at(@move)}
    on.blur={hand.leave(peg)}
    on.pointerdown={@is_finger = event.touch}
    on.click={hand.press(peg, is_finger: @is_finger)}
    on.keydown={
      can_step = @is_spare and not (event.alt or event.ctrl or event.meta)
      match event.key {
        "ArrowRight" if can_step => hand.step_aim(peg, 1)
        "ArrowLeft" if can_step => hand.step_aim(peg, -1)
        "Enter" | " " => if not event.repeat {
          hand.press(peg)
          if hand.chosen == peg { Window.focus("first-choice") }
        }
        else => return
      }

      event.prevent_default()
    }
  >
    <circle class="reach" r={peg_reach}/>
    <circle class="halo" cy="-7" r="37"/>
    <PegHead is_spare={@is_spare}/>
  </g>
}

// The board in play.
import ../drawing/outline { Surroundings }
import ../drawing/point { picture_height, picture_width, placed_at }
import ../rules/grid { Hole }
import ../rules/moves { Move }
import ../state/game
import ../state/hand
import ./forecast { BeadMarks, HookMarks, SweptAreas }
import ./pieces { Bead, Cup, Paints, PegHead, Pegboard, Rubber }

pub view Playfield() {
  <svg
    id="board"
    viewBox="0 0 {picture_width} {picture_height}"
    role="group"
    aria-label="Pegboard"
    tabindex="-1"
    class.solved={game.is_solved}
  >
    <Paints/>
    <g on.click={hand.let_go()}><Pegboard/></g>
    <g class="scene"><Scene/></g>
    for peg in game.board.pegs key peg.name() { <Peg peg={peg}/> }
    <g class="scene">
      match hand.preview {
        some(:pull(pull)) => <BeadMarks pull={pull}/>
        some(:hook(hook, _)) => <HookMarks hook={hook} refusal={none}/>
        some(:refused_hook(hook, refusal)) => <HookMarks hook={hook} refusal={refusal}/>
        none => {}
      }
    </g>
  </svg>
}

view Scene() {
  board = game.board

  if hand.preview is some(:pull(pull)) { <SweptAreas pull={pull}/> }
  for cup in board.cups key cup.name() { <Cup hole={cup} is_filled={board.beads.has(cup)}/> }
  for i, bead in board.beads key i { <Bead hole={bead}/> }
  for i, band in board.bands key i {
    around = Surroundings { pegs: board.pegs, inner_bands: board.bands[..i] }
    <Rubber index={i} path={around.path(around.posts(band.wraps))}/>
  }
}

view Peg(peg: Hole) {
  // Not every browser says, in the click itself, that it came from a finger.
  var is_finger = false

  live move = Move.pull(peg)
  live is_spare = game.board.is_spare(peg)

  <g
    class="peg"
    class.aimed={hand.aim?.peg() == peg}
    transform={placed_at(peg)}
    role="button"
    tabindex={if game.is_solved { -1 } else { 0 }}
    aria-label={if @is_spare { "Spare peg {peg.name()}" } else { "Peg {peg.name()}" }}
    on.pointerenter={if not event.touch { hand.point_at(@move) }}
    on.pointerleave={hand.point_away(@move)}
    on.focus={hand.point_at(@move)}
    on.blur={hand.point_away(@move)}
    on.pointerdown={@is_finger = event.touch}
    on.click={hand.press(peg, is_finger: @is_finger)}
    on.keydown={
      if event.key is not "Enter" | " " { return }
      event.prevent_default()
      if event.repeat { return }
      hand.press(peg)
      if hand.chosen == peg { Window.focus("first-choice") }
    }
  >
    <circle class="reach" r="48"/>
    <circle class="halo" r="32"/>
    <PegHead is_spare={@is_spare}/>
  </g>
}

// The board in play.
import ../drawing/outline { Surroundings }
import ../drawing/point { picture_height, picture_width, placed_at }
import ../rules/board { Board }
import ./pieces { Bead, Cup, Paints, PegHead, Pegboard, Rubber }

pub view Playfield(board: Board) {
  <svg id="board" viewBox="0 0 {picture_width} {picture_height}" role="group" aria-label="Pegboard">
    <Paints/>
    <Pegboard/>
    for cup in board.cups key cup.name() { <Cup hole={cup} is_filled={board.beads.has(cup)}/> }
    for i, bead in board.beads key i { <Bead hole={bead}/> }
    for i, band in board.bands key i {
      around = Surroundings { pegs: board.pegs, inner_bands: board.bands[..i] }
      <Rubber index={i} path={around.path(around.posts(band.wraps))}/>
    }
    for peg in board.pegs key peg.name() {
      <g class="peg" transform={placed_at(peg)}><PegHead is_spare={board.is_spare(peg)}/></g>
    }
  </svg>
}

// The bands in play.
import ../drawing/outline { Post, Surroundings }
import ../drawing/point { Point, center }
import ../state/game
import ../state/hand
import ./pieces { Rubber }

pub view Bands() {
  for index in 0..game.board.bands.size { <Rubber index={index} path={path_of(index)}/> }
}

fn path_of(index: Int) -> Text {
  around = Surroundings { pegs: game.board.pegs, inner_bands: game.board.bands[..index] }
  var posts = around.posts(game.board.bands[index].wraps)
  if hand.grip is some(grip) and grip.band == index {
    if hand.preview is some(:hook(_, hooked)) { return around.path(around.posts(hooked.wraps)) }
    posts.insert(grip.span + 1, Post { at: grip.tip(game.board), radius: 0.0 })
  }

  around.path(posts)
}

// Each span has an unseen strip by which it can be picked up.
pub view Handles() {
  for index, band in game.board.bands key index {
    for span, wrap in band.wraps key span {
      // A band that hangs on one peg is picked up by the part that droops.
      end = center(wrap.to) + Point { y: if wrap.to == wrap.peg { 60.0 } else { 0.0 } }
      <path
        class="handle"
        data-span="{wrap.peg.name()} {wrap.to.name()}"
        d="M {center(wrap.peg).svg()} L {end.svg()}"
        on.pointerdown={if event.button == 0 { hand.pick_up(index, span, event.id) }}
        on.pointermove={}
      />
    }
  }
}

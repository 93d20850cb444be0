// The bands in play.
import ../drawing/outline { Post, Surroundings }
import ../drawing/point { Point, center }
import ../drawing/snapping { posts_during, quivering, snap_time }
import ../state/game
import ../state/hand
import ../state/motion
import ./pieces { Rubber }

pub view Bands() {
  for index in 0..game.board.bands.size { <Rubber index={index} path={path_of(index)}/> }
}

fn path_of(index: Int) -> Text {
  around = Surroundings { pegs: game.board.pegs, inner_bands: game.board.bands[..index] }
  posts = dragged_posts(index, around) else moving_posts(index, around)
  around.path(posts else around.posts(game.board.bands[index].wraps))
}

fn dragged_posts(index: Int, around: Surroundings) -> List<Post>? {
  grip = try hand.grip
  if grip.band != index { return none }
  if hand.preview is some(:hook(_, hooked)) { return around.posts(hooked.wraps) }
  var posts = around.posts(game.board.bands[index].wraps)
  posts.insert(grip.span + 1, Post { at: grip.tip(game.board), radius: 0.0 })
  posts
}

fn moving_posts(index: Int, around: Surroundings) -> List<Post>? {
  elapsed = try motion.elapsed
  match try game.last_move {
    :pull(pull) if not pull.snaps[index].slips.is_empty() => {
      snap = pull.snaps[index]
      if elapsed < snap_time { return posts_during(snap.slips, elapsed, around) }
      quivering(snap.band.wraps, elapsed - snap_time, around, wrap => snap.has_moved(wrap))
    }
    :hook(hook, band) if hook.band == index =>
      quivering(band.wraps, elapsed, around, wrap => wrap.peg == hook.peg or wrap.to == hook.peg)
    else => none
  }
}

// Each span has an unseen strip by which it can be picked up.
pub view Handles() {
  for index, band in game.board.bands key index {
    for span, wrap in band.wraps key span {
      // A band that hangs on one peg is picked up by the part that droops.
      end = center(wrap.to) + Point { y: if wrap.to == wrap.peg { 60.0 } else { 0.0 } }
      <path
        class="handle"
        data-span="{wrap.peg.name()} {wrap.to.name()}"
        d="M {center(wrap.peg).svg()} L {end.svg()}"
        on.pointerdown={if event.button == 0 { hand.pick_up(index, span, event.id) }}
        on.pointermove={}
      />
    }
  }
}

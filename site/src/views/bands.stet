// The bands in play.
import page
import ../drawing/grip { Grip }
import ../drawing/outline { Post, Surroundings }
import ../drawing/point { Point, center, picture_width }
import ../drawing/snapping { posts_during, quivering, snap_time }
import ../drawing/stroke { Stroke, closed_path }
import ../state/game
import ../state/hand
import ../state/motion
import ./pieces { Rubber }

pub view Bands() {
  for index in 0..game.board.bands.size {
    <Rubber index={index} path={closed_path(strokes_of(index))}/>
  }
}

fn strokes_of(index: Int) -> List<Stroke> {
  around = Surroundings { pegs: game.board.pegs, inner_bands: game.board.bands[..index] }
  posts = dragged_posts(index, around) else moving_posts(index, around)
  around.strokes(posts else around.posts(game.board.bands[index].wraps))
}

fn dragged_posts(index: Int, around: Surroundings) -> List<Post>? {
  grip = try hand.grip
  if grip.band != index { return none }
  if hand.preview is some(:hook(_, hooked)) { return around.posts(hooked.wraps) }
  var posts = around.posts(game.board.bands[index].wraps)
  posts.insert(grip.span + 1, Post { at: grip.tip(game.board), radius: 0.0 })
  posts
}

fn moving_posts(index: Int, around: Surroundings) -> List<Post>? {
  elapsed = try motion.elapsed
  match try game.last_move {
    :pull(pull) if not pull.snaps[index].slips.is_empty() => {
      snap = pull.snaps[index]
      if elapsed < snap_time { return posts_during(snap.slips, elapsed, around) }
      quivering(snap.band.wraps, elapsed - snap_time, around, wrap => snap.has_moved(wrap))
    }
    :hook(hook, band) if hook.band == index =>
      quivering(band.wraps, elapsed, around, wrap => wrap.peg == hook.peg or wrap.to == hook.peg)
    else => none
  }
}

// A drag can begin on an unseen strip along each span, or round each band as it's drawn. Those
// overlap, so they don't say which band is taken.
pub view Handles() {
  <g on.pointerdown={if event.button == 0 { pick_up_nearest(event) }} on.pointermove={}>
    for index, band in game.board.bands key index {
      <path class="handle outline" d={closed_path(strokes_of(index))}/>
      for span, wrap in band.wraps key span {
        // A band that hangs on one peg is picked up by the part that droops.
        end = center(wrap.to) + Point { y: if wrap.to == wrap.peg { 60.0 } else { 0.0 } }
        <path class="handle" d="M {center(wrap.peg).svg()} L {end.svg()}"/>
      }
    }
  </g>
}

fn pick_up_nearest(event: PointerEvent) {
  box = page.rect("#board") else panic("the handles are on the board")
  press =
    Point { x: event.client_x - box.x, y: event.client_y - box.y } * (picture_width / box.width)
  drawn = List.filled_by(game.board.bands.size, index => strokes_of(index))
  if Grip.at(press, game.board, drawn) is some(grip) { hand.pick_up(grip, event.id) }
}

// The bands in play.
import page
import ../drawing/grip { Grip }
import ../drawing/outline { Outline, Post, span_path }
import ../drawing/point { Point, picture_width }
import ../drawing/snapping { posts_during, quivering, snap_time }
import ../drawing/stroke { Stroke, closed_path }
import ../state/game
import ../state/hand
import ../state/motion
import ./pieces { Rubber }

pub view Bands() {
  for index in 0..game.board.bands.size {
    <Rubber index={index} path={closed_path(strokes_of(index))}/>
  }
}

// The band as it's drawn just now, which may be in a drag or a snap.
fn strokes_of(index: Int) -> List<Stroke> {
  outline = Outline(game.board, index)
  posts = dragged_posts(index, outline) else moving_posts(index, outline) else outline.posts()
  outline.strokes_round(posts)
}

fn dragged_posts(index: Int, outline: Outline) -> List<Post>? {
  grip = try hand.grip
  if grip.band != index { return none }
  if hand.preview is some(:hook(_, hooked)) { return outline.posts_for(hooked.wraps) }
  var posts = outline.posts()
  posts.insert(grip.span + 1, Post { at: grip.tip(game.board), radius: 0.0 })
  posts
}

fn moving_posts(index: Int, outline: Outline) -> List<Post>? {
  elapsed = try motion.elapsed
  match try game.last_move {
    :pull(pull) if not pull.snaps[index].slips.is_empty() => {
      snap = pull.snaps[index]
      if elapsed < snap_time { return posts_during(snap.slips, elapsed, outline) }
      quivering(outline, elapsed - snap_time, wrap => snap.has_moved(wrap))
    }
    :hook(hook, _) if hook.band == index =>
      quivering(outline, elapsed, wrap => wrap.peg == hook.peg or wrap.to == hook.peg)
    else => none
  }
}

// A drag can begin on an unseen strip along each span, or round each band as it's drawn. Those
// overlap, so they don't say which band is taken.
pub view Handles() {
  <g on.pointerdown={if event.button == 0 { pick_up_nearest(event) }} on.pointermove={}>
    for index, band in game.board.bands key index {
      <path class="handle outline" d={closed_path(strokes_of(index))}/>
      for span, wrap in band.wraps key span { <path class="handle" d={span_path(wrap)}/> }
    }
  </g>
}

fn pick_up_nearest(event: PointerEvent) {
  drawn = List.filled_by(game.board.bands.size, index => strokes_of(index))
  if Grip.at(place_of(event), game.board, drawn) is some(grip) { hand.pick_up(grip, event.id) }
}

// Where the pointer is in the board's picture. An event gives pixels in the window, and the board
// may be drawn at any size.
pub fn place_of(event: PointerEvent) -> Point {
  box = page.rect("#board") else panic("only the board listens for the pointer")
  Point { x: event.client_x - box.x, y: event.client_y - box.y } * (picture_width / box.width)
}

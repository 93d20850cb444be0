// The curve of a band. To the rules a peg is a point, but here it has a width to go round.
import math { pi, tau }
import ../rules/band { Band }
import ../rules/board { Board }
import ../rules/grid { Hole }
import ../rules/wrap { Wrap }
import ./point { Point, center }
import ./stroke { Stroke, closed_path }

// How far from a peg's center the first band on it runs, and how much further out each next one is.
const first_lane = 17.0
const lane_width = 8.0

// How much further out a band runs where it's looped right round a peg, so that the peg's head
// doesn't hide it.
const loop_room = 24.0

// How far below its lane a hanging band is drawn down. The strip by which it's picked up runs on a
// little further.
const droop = 49.0
const droop_strip = droop + 11.0

// A circle that the band goes round, clockwise if the radius is positive. `bend` is roughly the
// angle that it turns through there, which settles the number of laps. `sway` bows the span that
// leaves it.
pub data Post { at: Point, radius: F64, bend: F64 = 0.15 * tau, sway: F64 = 0.0 }

// The straight part of a band between two posts.
data Run { from: Point, to: Point, angle: F64 }

// Where one of a board's bands is drawn. It has to go round the standing pegs, and outside the
// bands before it, which are nearer to them.
pub type Outline { pub readonly wraps: [Wrap], pegs: [Hole], inner_bands: [Band] }

pub fn Outline.new(board: Board, index: Int) -> Outline {
  Outline { wraps: board.bands[index].wraps, pegs: board.pegs, inner_bands: board.bands[..index] }
}

// These three give the band at rest.
pub fn Outline.posts(self) -> List<Post> { @posts_for(@wraps) }
pub fn Outline.strokes(self) -> List<Stroke> { @strokes_round(@posts()) }
pub fn Outline.path(self) -> Text { closed_path(@strokes()) }

pub fn Post.round(peg: Hole, is_clockwise: Bool, room: F64 = 0.0) -> Post {
  radius = first_lane + room
  Post { at: center(peg), radius: if is_clockwise { radius } else { -radius } }
}

// The posts that the band would have in another shape. Bands that share a span take separate lanes,
// so that neither hides the other.
pub fn Outline.posts_for(self, wraps: [Wrap]) -> List<Post> {
  wraps.map(wrap => {
    lane = @inner_bands.count(band => band.wraps.any(other => share_a_span(wrap, other)))
    room = lane_width * F64(lane) + if wrap.crosses_itself() { loop_room } else { 0.0 }
    Post { ..Post.round(wrap.peg, wrap.is_clockwise(), room: room), bend: bend_of(wrap) }
  })
}

// The angle that the band would turn through if the peg had no width.
fn bend_of(wrap: Wrap) -> F64 {
  (bearing(wrap.peg, wrap.to) - bearing(wrap.peg, wrap.from) + tau * F64(wrap.laps)).abs() - pi
}

// Clockwise from east, as a wrap counts its laps.
fn bearing(from: Hole, to: Hole) -> F64 {
  angle = (center(to) - center(from)).angle()
  if angle < 0.0 { angle + tau } else { angle }
}

fn share_a_span(a: Wrap, b: Wrap) -> Bool {
  a.peg == b.peg and [a.from, a.to].any(end => end == b.from or end == b.to)
}

pub fn Outline.strokes_round(self, corners: [Post]) -> List<Stroke> {
  if corners is [only] { return hanging_loop(only) }
  posts = @with_grazes(corners)
  runs = runs_between(posts)
  var strokes = List<Stroke>()
  for i, run in runs {
    next = (i + 1) % runs.size
    strokes.push(line(run, posts[i].sway))
    strokes.push(bend(run, posts[next], runs[next]))
  }

  strokes
}

// How far the point is from each of the band's spans, as it's drawn at rest.
pub fn Outline.distances_to_spans(self, point: Point) -> List<F64> {
  corners = @posts()
  List.filled_by(corners.size, i => {
    (start, end) = (corners[i], corners[(i + 1) % corners.size])
    posts = [start] + @grazes(start, end) + [end]
    runs = List.filled_by(posts.size - 1, at => run_between(posts[at], posts[at + 1]))
    runs.map(run => point.distance_to_line(run.from, run.to)).min() else panic("it has two ends")
  })
}

fn Outline.with_grazes(self, corners: [Post]) -> List<Post> {
  var posts = List<Post>()
  for i, corner in corners {
    posts.push(corner)
    posts.append(@grazes(corner, corners[(i + 1) % corners.size]))
  }

  posts
}

// A span can miss a peg's center by less than the peg's width. It's then drawn bending round that
// peg, on the side where it really passes.
fn Outline.grazes(self, start: Post, end: Post) -> List<Post> {
  run = run_between(start, end)
  span = end.at - start.at
  var found = List<Post>()
  for peg in @pegs {
    offset = center(peg) - start.at
    if not (0.0 < offset.dot(span) < span.dot(span)) { continue }
    post = Post.round(peg, span.cross(offset) > 0.0)
    room = (run.from - post.at).dot(leftward(run.angle))
    if room / post.radius < 1.0 { found.push(post) }
  }

  found.sort_with((a, b) => a.at.dot(span) < b.at.dot(span))
  found
}

fn runs_between(posts: [Post]) -> List<Run> {
  List.filled_by(posts.size, i => run_between(posts[i], posts[(i + 1) % posts.size]))
}

// The line that's tangent to both posts, on the band's side of each.
fn run_between(start: Post, end: Post) -> Run {
  span = end.at - start.at
  tilt = ((start.radius - end.radius) / max(span.length(), 1.0)).clamp(-1.0, 1.0).asin()
  angle = span.angle() + tilt
  side = leftward(angle)
  Run { from: start.at + side * start.radius, to: end.at + side * end.radius, angle }
}

fn leftward(angle: F64) -> Point { Point { x: angle.sin(), y: -angle.cos() } }

fn line(run: Run, sway: F64) -> Stroke {
  if sway == 0.0 { return Stroke.line(run.from, run.to) }
  bow = leftward(run.angle) * (-sway * (run.to - run.from).length())
  Stroke.bow(run.from, run.from.toward(run.to, 0.5) + bow, run.to)
}

fn bend(arriving: Run, post: Post, leaving: Run) -> Stroke {
  way = if post.radius > 0.0 { 1.0 } else { -1.0 }
  change = way * (leaving.angle - arriving.angle)
  turned = change + tau * ((post.bend - change) / tau).round()

  // A band that's barely touching a peg, or leaving it, turns backward.
  if turned < 0.0 { return Stroke.line(arriving.to, leaving.from) }
  Stroke.arc(arriving.to, post.at, way * turned)
}

// A band that has only one peg left droops from it.
fn hanging_loop(post: Post) -> List<Stroke> {
  radius = post.radius.abs()
  (left, right) = (post.at - Point { x: radius }, post.at + Point { x: radius })
  sag = radius + droop
  [
    Stroke.arc(left, post.at, post.bend),
    Stroke.droop(right, right + Point { x: 8.0, y: sag }, left + Point { x: -8.0, y: sag }, left),
  ]
}

// An SVG path along the span that leaves this wrap, from peg to peg. A band that hangs has no span,
// so there it goes down the part that droops.
pub fn span_path(wrap: Wrap) -> Text {
  end = center(wrap.to) + Point { y: if wrap.to == wrap.peg { droop_strip } else { 0.0 } }
  "M {center(wrap.peg).svg()} L {end.svg()}"
}

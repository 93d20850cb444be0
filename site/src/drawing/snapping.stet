// A band part of the way through a snap, and its quiver afterward.
import math { tau }
import ../rules/band { Slip }
import ../rules/grid { turn }
import ../rules/wrap { Wrap }
import ./outline { Outline, Post }
import ./point { Point, center }

// These are in milliseconds. The beads' flight in styles/motion.css is timed to match.
pub const snap_time = 200.0
pub const quiver_time = 600.0

// The slips are played in the order that the rules made them, gathering speed.
pub fn posts_during(slips: [Slip], elapsed: F64, outline: Outline) -> List<Post> {
  share = elapsed / snap_time
  progress = share * share * F64(slips.size)
  index = progress.floor().to_int_clamped(0, slips.size - 1)
  sliding(slips[index], progress - F64(index), outline)
}

// The loose corner slides toward the middle of its new path, and catches on pegs as it meets them.
fn sliding(slip: Slip, share: F64, outline: Outline) -> List<Post> {
  posts = outline.posts_for(slip.before)
  if posts.size == 1 { return posts }
  corner = slip.sweep.corner
  path = slip.sweep.path.map(hole => center(hole))
  middle = path.size / 2
  tip = posts[1].at.toward(path[max(middle - 1, 0)].toward(path[middle], 0.5), share)
  is_clockwise = turn(corner.from, corner.tip, corner.to) > 0

  var caught = List<Post>()
  for i in 1..middle {
    if has_passed(tip, path[i - 1], path[i], is_clockwise) {
      caught.push(Post.round(slip.sweep.path[i], is_clockwise))
    }
  }

  caught.push(Post { at: tip, radius: posts[1].radius })
  for i in middle..path.size - 1 {
    if has_passed(tip, path[i], path[i + 1], is_clockwise) {
      caught.push(Post.round(slip.sweep.path[i], is_clockwise))
    }
  }

  posts[..1] + caught + posts[2..]
}

fn has_passed(tip: Point, from: Point, to: Point, is_clockwise: Bool) -> Bool {
  ((to - from).cross(tip - from) > 0.0) == is_clockwise
}

pub fn quivering(outline: Outline, elapsed: F64, has_moved: fn(Wrap) -> Bool) -> List<Post> {
  var posts = outline.posts()
  for i, wrap in outline.wraps {
    if has_moved(wrap) { posts[i].sway = sway(elapsed) }
  }

  posts
}

// How far a span that has just landed bows sideways, as a share of its length.
fn sway(elapsed: F64) -> F64 {
  left = max(1.0 - elapsed / quiver_time, 0.0)
  0.07 * left * left * (tau * elapsed / 110.0).sin()
}

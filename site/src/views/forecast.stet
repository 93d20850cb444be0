// The marks that show what a move would do.
import math { pi }
import ../drawing/point { Point, line_through, placed_at }
import ../rules/band { Band }
import ../rules/board { Pull }
import ../rules/flick { Flick }
import ../rules/hook { Hook, HookRefusal }
import ../rules/grid { Hole }

// These go under the pieces.
pub view SweptAreas(pull: Pull) {
  for index, snap in pull.snaps key index {
    <g class="band-{index}">
      for i, slip in snap.slips key i {
        <path class="swept" d="{line_through(slip.sweep.path + [slip.sweep.corner.tip])} Z"/>
      }
      for i, wrap in snap.band.wraps key i {
        if snap.has_moved(wrap) {
          <path class="new-span" d={line_through([wrap.peg, wrap.to])}/>
        }
      }
    </g>
  }
}

// These go over the pieces.
pub view BeadMarks(pull: Pull) {
  live clashes = pull.clashes()

  for i, flick in pull.flicks key i {
    <Arrow flick={flick} is_clashing={@clashes.has(flick.to)}/>
  }
  for hole in @clashes key hole.name() {
    <g class="clash" transform={placed_at(hole)} role="img" aria-label="Clash {hole.name()}">
      <Cross/>
    </g>
  }
}

// A hook may lift the band off the ends of its span, so the corner is read from the hooked band.
pub view NewCorner(hook: Hook, hooked: Band) {
  wrap = hooked.wraps.first_where(other => other.peg == hook.peg) else return

  <path class="hook-line band-{hook.band}" d={line_through([wrap.from, wrap.peg, wrap.to])}/>
}

pub view RefusedHook(hook: Hook, refusal: HookRefusal) {
  culprit = if refusal is :blocked(peg) { peg } else { hook.peg }

  <path class="hook-line refused" d={line_through([hook.from, hook.peg, hook.to])}/>
  <Refusal at={culprit}/>
}

pub view Refusal(at: Hole) {
  <g transform={placed_at(at)} role="img" aria-label="Refused at {at.name()}"><Cross/></g>
}

view Cross() {
  <g class="cross">
    <circle r="31"/>
    <path class="casing" d="M-12 -12 L12 12 M12 -12 L-12 12"/>
    <path d="M-12 -12 L12 12 M12 -12 L-12 12"/>
  </g>
}

view Arrow(flick: Flick, is_clashing: Bool) {
  heading = flick.heading else return
  step = Point { x: F64(heading.x), y: F64(heading.y) }
  tip = step.length() * point.hole_gap - 28.0

  <g class="flick" class.clashing={is_clashing}>
    if not flick.is_blocked() {
      <circle class="landing" r="20" transform={placed_at(flick.to)}/>
    }
    <path
      class="arrow"
      transform="{placed_at(flick.from)} rotate({(step.angle() * 180.0 / pi).to_fixed(0)})"
      d={
        if flick.is_blocked() {
          "M27 0 H46 m0 -14 v28"
        } else {
          "M27 0 H{tip} m-14 -12 l14 12 l-14 12"
        }
      }
    />
  </g>
}

// What a snap does to the beads.
import ./band { Slip }
import ./grid { Hole, Step }
import ./sweep { Sweep }

// A swept area, and the way that it flicks beads.
pub type Push { pub readonly sweep: Sweep, pub readonly heading: Step }
  // Every stretch of band pushes forward for its own corner, whether it was pulled or dragged.
  claim @sweep.corner.is_forward(@heading)

// What becomes of one bead. `heading` is none if no band reached it.
pub data Flick { from: Hole, heading: Step?, to: Hole }

// The bead was struck, but a peg, the rim or an opposite snap kept it in its hole.
pub fn Flick.is_blocked(self) -> Bool { @heading is not none and @to == @from }

// A corner that's dragged off its peg pushes the way that the one which dragged it really did, if
// that's forward for it. Otherwise it pushes its own way.
pub fn pushes_of(slips: [Slip]) -> List<Push> {
  claim every push in result {
    any slip in slips { slip.sweep == push.sweep }
  }

  // Every area that's swept pushes, and the first corner to go pushes its own way.
  claim every hole: Hole {
    result.any(push => push.sweep.covers(hole)) == slips.any(slip => slip.sweep.covers(hole))
  }

  claim every push in result {
    any slip in slips { slip.sweep.corner.heading() == push.heading }
  }

  claim if result.first() is some(push) { push.sweep.corner.heading() == push.heading }

  // What dragged a corner is the latest push before it that had its peg for a neighbor.
  claim every i, push in result {
    corner = push.sweep.corner
    cause = result[..i].find_last_where(other => {
      other.sweep.corner.from == corner.tip or other.sweep.corner.to == corner.tip
    })

    if cause is some(index) and corner.is_forward(result[index].heading) {
      push.heading == result[index].heading
    } else {
      corner.heading() == push.heading
    }
  }

  var pushes = List<Push>()
  for slip in slips {
    corner = slip.sweep.corner
    own_heading = corner.heading() else continue
    cause = pushes.find_last_where(push => push.sweep.corner.ends_at(corner.tip))
    handed_on = if cause is some(index) { pushes[index].heading } else { own_heading }
    heading = if corner.is_forward(handed_on) { handed_on } else { own_heading }
    pushes.push(Push { sweep: slip.sweep, heading })
  }

  pushes
}

// If snaps go several ways across one bead, their directions are added.
pub fn flick(bead: Hole, pushes: [Push], pegs: [Hole]) -> Flick {
  claim result.from == bead
  claim (result.heading is not none) == pushes.any(push => push.sweep.covers(bead))
  claim if result.heading is none { result.to == bead }
  claim if result.heading is some(heading) and bead.after(heading) is some(next) {
    result.to == if pegs.has(next) { bead } else { next }
  }

  // If all that strike it go one way, that's the way that it's sent.
  claim every push in pushes {
    if push.sweep.covers(bead) and push.heading.is_to_neighbor() and every other in pushes {
      if other.sweep.covers(bead) { other.heading == push.heading }
    } {
      result.heading == push.heading
    }
  }

  claim if result.heading is some(heading) and bead.after(heading) is none { result.to == bead }
  claim result.to == bead or not pegs.has(result.to)
  claim result.to.is_within_a_step_of(bead)

  striking = pushes.filter(push => push.sweep.covers(bead))
  if striking.is_empty() { return Flick { from: bead, heading: none, to: bead } }
  step = sum_of_headings(striking).to_neighbor()
  target = bead.after(step) else bead
  Flick { from: bead, heading: step, to: if pegs.has(target) { bead } else { target } }
}

// A direction counts once, however many snaps go that way.
fn sum_of_headings(pushes: [Push]) -> Step {
  claim if pushes.first() is some(first)
      and every push in pushes { push.heading == first.heading } {
    result == first.heading
  }

  var total = Step {}
  for heading in Set.of(pushes.map(push => push.heading)) {
    total = Step { x: total.x + heading.x, y: total.y + heading.y }
  }

  total
}

// What happens to one corner of a band when nothing holds it any more.
import ./grid { Hole, Step, turn }
import ./proofs/legs
import ./proofs/lines
import ./wrap { Wrap }

// A stretch of band that runs from `from` to `tip`, and on to `to`.
pub data Corner { from: Hole, tip: Hole, to: Hole }

// A corner, and the path from `from` to `to` along which the band comes to rest.
pub data Sweep { corner: Corner, path: List<Hole> }

pub fn Corner.ends_at(self, hole: Hole) -> Bool { @from == hole or @to == hole }

pub spec fn Corner.is_flat(self) -> Bool { turn(@from, @tip, @to) == 0 }

// Neither arm runs through the hole.
pub spec fn Corner.misses(self, hole: Hole) -> Bool {
  not hole.is_between(@from, @tip) and not hole.is_between(@tip, @to)
}

// Positive if the hole is on the tip's side of the line from a to b, which runs the band's way.
pub fn Corner.side_of(self, a: Hole, b: Hole, hole: Hole) -> Int {
  if turn(@from, @to, @tip) > 0 { turn(a, b, hole) } else { -turn(a, b, hole) }
}

// Whether the hole is in the corner's triangle. The two arms are left out, since the band only
// moves away from those.
pub fn Corner.encloses(self, hole: Hole) -> Bool {
  @side_of(@from, @tip, hole) < 0
    and @side_of(@tip, @to, hole) < 0
    and @side_of(@from, @to, hole) >= 0
}

// Whether the peg would stop the band before it lay straight from a to b.
pub fn Corner.is_stopped_by(self, peg: Hole, a: Hole, b: Hole) -> Bool {
  peg.is_between(a, b) or (@encloses(peg) and @side_of(a, b, peg) > 0)
}

// A leg is a span that the band could come to rest on. It's inside the triangle, and heads on past
// the tip without dipping below the far end.
pub spec fn Corner.is_leg(self, a: Hole, b: Hole) -> Bool {
  not @is_flat()
    and (a == @from or @encloses(a))
    and (b == @to or @encloses(b))
    and @side_of(a, b, @tip) > 0
    and @side_of(a, b, @to) <= 0
}

// Whether the step heads from the tip toward the line between the ends, at any slant. One that's
// parallel to that line doesn't.
pub fn Corner.is_forward(self, step: Step) -> Bool {
  // It has some part along the shortest way from the tip to that line, which is scaled up here to
  // keep to whole numbers.
  spec across = @to.x - @from.x
  spec down = @to.y - @from.y
  spec square = across * across + down * down
  spec along = (@tip.x - @from.x) * across + (@tip.y - @from.y) * down
  spec to_line_x = (@from.x - @tip.x) * square + along * across
  spec to_line_y = (@from.y - @tip.y) * square + along * down
  claim result == (to_line_x * step.x + to_line_y * step.y > 0)

  crossing = (@to.x - @from.x) * step.y - (@to.y - @from.y) * step.x
  side = turn(@from, @to, @tip)

  // The shortest way to a line is square to it.
  prove to_line_x == side * down and to_line_y == -side * across
  proof lines.square_to_line(to_line_x, to_line_y, across, down, side, step)
  (side > 0 and crossing < 0) or (side < 0 and crossing > 0)
}

// The way that the corner snaps, which is square to the line between its ends. It's none if the
// corner is flat, and so has no area to sweep.
pub fn Corner.heading(self) -> Step? {
  claim (result is none) == @is_flat()

  // A step that way leads from the tip toward the line between the ends.
  claim if result is some(step) {
    crossing = (@to.x - @from.x) * step.y - (@to.y - @from.y) * step.x
    step.is_to_neighbor() and if turn(@from, @to, @tip) > 0 { crossing < 0 } else { crossing > 0 }
  }

  side = turn(@from, @to, @tip).sign()
  if side == 0 { return none }
  chord = @from.step_to(@to)
  Step { x: chord.y * side, y: -chord.x * side }.to_neighbor()
}

// Lets the corner go, and finds the pegs that catch the band.
pub fn Corner.release(self, pegs: [Hole]) -> Sweep {
  claim result.corner == self
  claim result.is_joined_up()
  claim every hole in result.path { hole == @from or hole == @to or pegs.has(hole) }
  claim result.is_clear_of(pegs)
  claim if not @is_flat() or every peg in pegs { not peg.is_between(@from, @to) } {
    result.is_arch()
  }

  var path: List<Hole> = [@from], here = @from
  while here != @to {
    invariant path.last() == here
    invariant path.size > 0 and (path.size > 1 or here == @from)
    invariant if not @is_flat() {
      every i in 1..path.size { @is_leg(path[i - 1], path[i]) }
    }

    invariant if not @is_flat() {
      every i in 2..path.size { @side_of(path[i - 2], path[i - 1], path[i]) <= 0 }
    }

    invariant if @is_flat() and every peg in pegs { not peg.is_between(@from, @to) } {
      path.size == 1 or (path.size == 2 and here == @to)
    }

    here = @next_contact(here, pegs, proof_only(path[max(path.size - 2, 0)]))
    path.push(here)
  }

  Sweep { corner: self, path }
}

// Aims at the corner's far end, and then at any peg that's in the way, until none is. `behind`
// is the contact before this one.
fn Corner.next_contact(self, here: Hole, pegs: [Hole], behind: ProofOnly<Hole>) -> Hole {
  proved require here != @to
  proved require @is_flat()
    or (here == @from and behind == here)
    or (@is_leg(behind, here) and every peg in pegs { not @is_stopped_by(peg, behind, here) })
  claim @is_flat() or (@is_leg(here, result) and @side_of(behind, here, result) <= 0)
  claim if every peg in pegs { not @is_stopped_by(peg, here, @to) } { result == @to }
  claim result != here and (result == @to or pegs.has(result))
  claim every peg in pegs { not @is_stopped_by(peg, here, result) }

  var aim = @to
  proof if not @is_flat() { legs.straight_to_the_end(self, here) }
  loop {
    // Each peg that's aimed at is further out than the last, but never past the leg before.
    invariant @is_flat() or (@is_leg(here, aim) and @side_of(behind, here, aim) <= 0)

    peg = pegs.first_where(peg => @is_stopped_by(peg, here, aim)) else return aim
    proof if not @is_flat() {
      if peg.is_between(here, aim) {
        legs.part_of_a_leg(self, here, aim, peg)
      } else {
        legs.further_out(self, behind, here, aim, peg)
      }
    }

    aim = peg
  }
}

// The wrap at one of the pegs that caught the band, which is on the inside of the same bend as the
// corner was.
pub fn Sweep.caught(self, index: Int) -> Wrap {
  is_clockwise = turn(@corner.from, @corner.tip, @corner.to) > 0
  Wrap(@path[index], @path[index + 1], @path[index + 2], is_clockwise)
}

// Whether the hole is in the swept area. That has the line where the band lands, but not the line
// that it left.
pub fn Sweep.covers(self, hole: Hole) -> Bool {
  claim result
    == (@corner.encloses(hole)
      and any i in 1..@path.size { @corner.side_of(@path[i - 1], @path[i], hole) >= 0 })

  claim if result { not @corner.is_flat() }

  if not @corner.encloses(hole) { return false }
  for i in 1..@path.size {
    if @corner.side_of(@path[i - 1], @path[i], hole) >= 0 { return true }
  }

  false
}

// The path leads from one end of the corner to the other, and each of its spans goes somewhere.
pub spec fn Sweep.is_joined_up(self) -> Bool {
  @path.first() == @corner.from
    and @path.last() == @corner.to
    and (every i in 1..@path.size { @path[i - 1] != @path[i] })
    and (@path.size == 1) == (@corner.from == @corner.to)
}

// The path is made of legs, and only ever bends away from the tip. A flat corner has no room
// for legs, and goes straight.
pub spec fn Sweep.is_arch(self) -> Bool {
  if @corner.is_flat() { return @path.size <= 2 }
  (every i in 1..@path.size { @corner.is_leg(@path[i - 1], @path[i]) })
    and every i in 2..@path.size { @corner.side_of(@path[i - 2], @path[i - 1], @path[i]) <= 0 }
}

// The band neither went past the hole nor landed across it.
pub spec fn Sweep.spares(self, hole: Hole) -> Bool {
  every i in 1..@path.size { not @corner.is_stopped_by(hole, @path[i - 1], @path[i]) }
}

pub spec fn Sweep.misses(self, hole: Hole) -> Bool {
  every i in 1..@path.size { not hole.is_between(@path[i - 1], @path[i]) }
}

// The band went past none of the pegs on its way, and doesn't end up running through one.
pub spec fn Sweep.is_clear_of(self, pegs: [Hole]) -> Bool {
  every i in 1..@path.size {
    every peg in pegs {
      not peg.is_between(@path[i - 1], @path[i])
        and if @corner.encloses(peg) { @corner.side_of(@path[i - 1], @path[i], peg) <= 0 }
    }
  }
}

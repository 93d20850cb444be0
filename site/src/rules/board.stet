// A position in a puzzle, and the moves that change it.
import ./band { Band, Snap, keeps_laps }
import ./flick { Flick, Push, flick, pushes_of }
import ./grid { Hole }
import ./hook { Hook, HookRefusal, hooked }
import ./shape { is_strung, length_of }
import ./strands

pub type Board {
  pub readonly pegs: List<Hole>,
  pub readonly bands: List<Band>,
  pub readonly beads: List<Hole>,
  pub readonly cups: List<Hole>,
}
  // No hole ever holds two beads, two pegs, or a bead and a peg.
  claim are_distinct(@beads) and are_distinct(@pegs)
  claim every bead in @beads { not @pegs.has(bead) }
  // Each band is one loop, which presses on a standing peg at each bend, and runs through none.
  claim every band in @bands { band.is_tight_on(@pegs) }
  claim every band in @bands { is_strung(band.wraps, @pegs) }
  // No band is ever overstretched.
  claim every band in @bands { length_of(band.wraps) <= band.limit }

// All that pulling a peg would do. It has a snap for each band, and a flick for each bead.
pub data Pull { peg: Hole, snaps: List<Snap>, pushes: List<Push>, flicks: List<Flick> }

pub type PullRefusal = no_peg | clash

pub spec fn are_distinct(holes: [Hole]) -> Bool {
  every later in 0..holes.size {
    every earlier in 0..later { holes[earlier] != holes[later] }
  }
}

pub fn first_repeat(holes: [Hole]) -> Hole? {
  claim (result is none) == are_distinct(holes)

  for later, hole in holes {
    if holes[..later].has(hole) { return hole }
  }

  none
}

// Returns none if the pieces don't make a lawful board.
pub fn Board.of(pegs: [Hole], bands: [Band], beads: [Hole], cups: [Hole]) -> Board? {
  claim if result is some(board) {
    board.pegs == pegs and board.bands == bands and board.beads == beads and board.cups == cups
  }

  if first_repeat(pegs) is not none or first_repeat(beads) is not none { return none }
  if beads.any(bead => pegs.has(bead)) { return none }
  if not bands.all(band => band.is_strung_on(pegs) and band.is_tight_on(pegs)) { return none }
  if bands.any(band => band.length() > band.limit) { return none }
  Board { pegs, bands, beads, cups }
}

pub fn Board.beads_home(self) -> Int { @beads.count(bead => @cups.has(bead)) }

pub fn Board.is_solved(self) -> Bool {
  claim result == every bead in @beads { @cups.has(bead) }

  @beads_home() == @beads.size
}

fn Board.pegs_without(self, peg: Hole) -> List<Hole> { @pegs.filter(other => other != peg) }

// Works out a pull without making it, so that it can be shown even if it would be refused.
pub fn Board.plan_pull(self, peg: Hole) -> Pull {
  claim result.snaps.size == @bands.size and result.flicks.size == @beads.size
  claim result.peg == peg

  // Each band has its own snap, which does nothing unless the band leaned on this peg.
  claim every i, band in @bands { result.snaps[i] == band.snap(@pegs_without(peg)) }
  claim every i, band in @bands {
    band.leans_on(peg) or (result.snaps[i].band == band and result.snaps[i].slips.is_empty())
  }

  claim every i, band in @bands { keeps_laps(band, result.snaps[i].band, @pegs_without(peg)) }
  claim every i, band in @bands {
    result.snaps[i].band.limit == band.limit
      and length_of(result.snaps[i].band.wraps) <= length_of(band.wraps)
  }

  claim every snap in result.snaps { snap.band.is_tight_on(@pegs_without(peg)) }
  claim every snap in result.snaps { is_strung(snap.band.wraps, @pegs_without(peg)) }
  claim every snap in result.snaps {
    every slip in snap.slips { slip.sweep.is_clear_of(@pegs_without(peg)) }
  }

  claim every push in result.pushes {
    any snap in result.snaps {
      any slip in snap.slips { slip.sweep == push.sweep }
    }
  }

  claim every i, bead in @beads {
    result.flicks[i] == flick(bead, result.pushes, @pegs_without(peg))
  }

  // A bead is struck exactly when it's in the swept area of one of those snaps.
  claim result.pushes == result.snaps.flat_map(snap => pushes_of(snap.slips))
  claim every i, bead in @beads {
    (result.flicks[i].heading is not none) == any snap in result.snaps { snap.covers(bead) }
  }

  claim every i, bead in @beads { result.flicks[i].to.is_within_a_step_of(bead) }
  claim every each in result.flicks { not @pegs_without(peg).has(each.to) }

  standing = @pegs_without(peg)
  prove every band in @bands { band.leans_on(peg) or band.is_tight_on(standing) }
  var snaps = List<Snap>()
  for band in @bands { snaps.push(band.snap(standing)) }
  pushes = snaps.flat_map(snap => pushes_of(snap.slips))
  prove every hole: Hole {
    pushes.any(push => push.sweep.covers(hole)) == any snap in snaps { snap.covers(hole) }
  }

  var flicks = List<Flick>()
  for bead in @beads { flicks.push(flick(bead, pushes, standing)) }
  Pull { peg, snaps, pushes, flicks }
}

// Where each bead would end up, whether it moves or not.
pub fn Pull.landings(self) -> List<Hole> {
  claim result.size == @flicks.size and every i, each in @flicks { result[i] == each.to }

  @flicks.map(each => each.to)
}

// The holes that would end up with more than one bead.
pub fn Pull.clashes(self) -> List<Hole> {
  claim every hole: Hole {
    result.has(hole) == (@landings().count(other => other == hole) > 1)
  }

  landings = @landings()
  var clashes = List<Hole>()
  for i, hole in landings {
    if landings[..i].has(hole) and not clashes.has(hole) { clashes.push(hole) }
  }

  clashes
}

pub fn Board.pull(edit self, peg: Hole) -> Pull {
  claim succeeds == (old @pegs.has(peg) and are_distinct((old self).plan_pull(peg).landings()))
  claim if fails { identical(self, old self) } else { result == (old self).plan_pull(peg) }
  claim if succeeds {
    @pegs == old @pegs.filter(other => other != peg) and @cups == old @cups
  }

  // Each band ends where its snap left it, and no step of that snap went past a standing peg.
  claim if succeeds { @bands == result.snaps.map(snap => snap.band) }
  claim if succeeds {
    every snap in result.snaps {
      every slip in snap.slips { slip.sweep.is_clear_of(@pegs) }
    }
  }

  // Each band goes round each standing peg as many times as it did before.
  claim every i, band in old @bands { keeps_laps(band, @bands[i], @pegs) }

  claim every i, band in old @bands { @bands[i].limit == band.limit }

  // No bead is lost, none goes further than the next hole, and only those that are swept move.
  claim if succeeds { @beads == result.landings() }
  claim @beads.size == old @beads.size
  claim every i, bead in old @beads { @beads[i].is_within_a_step_of(bead) }

  claim if succeeds {
    every i, bead in old @beads {
      @beads[i] == bead or result.pushes.any(push => push.sweep.covers(bead))
    }
  }

  if not @pegs.has(peg) { fail PullRefusal.no_peg }
  pull = @plan_pull(peg)
  beads = pull.landings()
  prove every i, bead in @beads { beads[i].is_within_a_step_of(bead) }
  if first_repeat(beads) is not none { fail PullRefusal.clash }
  bands = pull.snaps.map(snap => snap.band)
  self = Board { pegs: @pegs_without(peg), bands, beads, cups: @cups }
  pull
}

// A spare peg is one that no band leans on.
pub fn Board.is_spare(self, peg: Hole) -> Bool {
  claim result
    == (@pegs.has(peg) and every band in @bands {
      every wrap in band.wraps { wrap.peg != peg }
    })

  @pegs.has(peg) and not @bands.any(band => band.leans_on(peg))
}

// Works out what a hook would make of its band, without making it.
pub fn Board.plan_hook(self, hook: Hook) -> Band {
  if not @is_spare(hook.peg) { fail HookRefusal.not_spare }
  band = @bands.get(hook.band) else fail HookRefusal.no_span
  hooked(band, hook, @pegs)
}

pub fn Board.hook(edit self, hook: Hook) {
  claim if fails { identical(self, old self) }
  claim @pegs == old @pegs and @beads == old @beads and @cups == old @cups
  claim every i, band in old @bands { i == hook.band or @bands[i] == band }
  claim if succeeds {
    (old self).is_spare(hook.peg) and @bands[hook.band].leans_on(hook.peg)
  }

  claim if succeeds { @bands[hook.band].length() <= old @bands[hook.band].limit }
  claim @bands.size == old @bands.size
    and every i, band in old @bands { @bands[i].limit == band.limit }

  // The band is lifted over that peg alone.
  claim if succeeds {
    keeps_laps(old @bands[hook.band], @bands[hook.band], @pegs_without(hook.peg))
  }

  @bands[hook.band] = @plan_hook(hook)
}

// One hook from each span of each band to this peg, whether or not it would be allowed.
pub fn Board.hooks_to(self, peg: Hole) -> List<Hook> {
  var hooks = List<Hook>()
  for index, band in @bands {
    for span, wrap in band.wraps {
      if strands.facing(band.wraps, wrap, peg) != span { continue }
      hooks.push(Hook { band: index, from: wrap.peg, to: wrap.to, peg })
    }
  }

  hooks
}

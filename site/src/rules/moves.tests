import random { Rng }
import ../words
import ./band { Band, Snap }
import ./flick { Flick, flick }
import ./grid { all_holes }
import ./listing { starting_at, turned_back }
import ./model
import ./notation { lawful_board }
import ./plan { Plan }
import ./positions { look }
import ./wrap { Wrap }

fn tangled_board(edit rng: Rng) -> Board {
  chosen = rng.sample(all_holes[..rng.between(27, 63)], 14)
  pegs = chosen[..10]
  bands = [model.tangle(edit rng, pegs), model.tangle(edit rng, pegs)]
  lawful_board(pegs, bands, beads: chosen[10..])
}

test "in any game, a band only gets past the peg that's pulled or hooked" (seed: u32) {
  var rng = random.new(seed)
  var board = tangled_board(edit rng)
  while rng.choice(candidates(board)) is some(move) {
    next = after(board, move) else {
      if rng.chance(0.05) { return }
      continue
    }

    others = next.pegs.filter(peg => peg != move.peg())
    for i, band in next.bands {
      model.expect_taut(band, next.pegs)
      expect model.winds_the_same(board.bands[i], band, others)
    }

    board = next
  }
}

test "a band that doesn't cross itself sweeps just the holes that it has to cross" (seed: u32) {
  var rng = random.new(seed)
  var pegs = rng.sample(all_holes, 10)
  var band = model.untangled(edit rng, pegs)
  while pegs.pop() is not none {
    snap = band.snap(pegs)
    model.expect_swept(band, snap.band, pegs, snap.slips)
    band = snap.band
  }
}

fn in_snap_order(band: Band, snap: Snap) -> List<Wrap> {
  if snap.is_backward { turned_back(band.wraps) } else { band.wraps }
}

test "however a band is tangled, each corner sweeps just the holes that it has to cross" (
  seed: u32,
) {
  var rng = random.new(seed)
  var pegs = rng.sample(all_holes[..rng.between(27, 63)], 7)
  var band = model.tangle(edit rng, pegs)
  while pegs.pop() is not none {
    snap = band.snap(pegs)
    for i, slip in snap.slips {
      before = if i == 0 { in_snap_order(band, snap) } else { slip.before }
      after = snap.slips.get(i + 1)?.before else in_snap_order(snap.band, snap)
      model.expect_swept(Band { ..band, wraps: before }, Band { ..band, wraps: after }, pegs, [
        slip,
      ])
    }

    expect snap.slips.is_empty() == (snap.band == band)
    band = snap.band
  }
}

test "in any game, each stretch pushes toward the line between its own neighbors" (seed: u32) {
  var rng = random.new(seed)
  var board = tangled_board(edit rng)
  for _ in 0..8 {
    for push in board.pegs.flat_map(peg => board.plan_pull(peg).pushes) {
      corner = push.sweep.corner
      expect model.nears_line(corner.from, corner.tip, corner.to, push.heading)
    }

    board = after(board, rng.choice(candidates(board)) else return) else continue
  }
}

test "a move's preview is what then happens, and a clash is shown for each refused pull" (
  seed: u32,
) {
  var rng = random.new(seed)
  var board = tangled_board(edit rng)
  for _ in 0..8 {
    for move in candidates(board) {
      plan = Plan(board, move)
      expect plan.is_refused() == (after(board, move) is none)
      next = after(board, move) else continue
      match plan {
        :pull(pull) => expect next.beads == pull.landings() and pull.clashes().is_empty()
        :hook(hook, band) => expect next.bands[hook.band] == band
        :refused_hook(_, _) => panic("a refused hook was made")
      }
    }

    board = after(board, rng.choice(candidates(board)) else return) else continue
  }
}

// The solver relies on this when it treats two positions as one.
test "a move does the same, whichever peg each band is listed from" (seed: u32) {
  var rng = random.new(seed)
  var board = tangled_board(edit rng)
  for _ in 0..8 {
    bands = board.bands.map(band => Band {
      ..band,
      wraps: starting_at(band.wraps, rng.below(band.wraps.size + 1)),
    })

    relisted = lawful_board(board.pegs, bands, beads: board.beads)
    for peg in board.pegs {
      expect relisted.plan_pull(peg).pushes == board.plan_pull(peg).pushes
    }

    for move in candidates(board) {
      expect after(relisted, move).map(next => (next.beads, look(next)))
        == after(board, move).map(next => (next.beads, look(next)))
    }

    board = after(board, rng.choice(candidates(board)) else return) else continue
  }
}

// How a band lies, whichever way it runs and wherever its list starts.
fn lie(band: Band) -> List<Wrap> {
  both_ways: List<List<Wrap>> = [band.wraps, turned_back(band.wraps)]
  both_ways.flat_map(way => List.filled_by(way.size, i => starting_at(way, i))).min() else []
}

// Where a bead would be sent from each hole, and how the bands would be left.
fn pull_outcome(board: Board, peg: Hole) -> (List<Flick>, List<List<Wrap>>) {
  pull = board.plan_pull(peg)
  (all_holes.map(hole => flick(hole, pull.pushes, [])), pull.snaps.map(snap => lie(snap.band)))
}

// For each span, how its band would be left, or why the hook is refused.
fn hook_outcomes(board: Board, peg: Hole) -> List<(Int, Hole, Hole, List<Wrap>, Text)> {
  outcomes = board.hooks_to(peg).map(hook => {
    (left, reason): (List<Wrap>, Text) = match Plan(board, :hook(hook)) {
      :hook(_, band) => (lie(band), "")
      refused => ([], words.forecast(refused, board))
    }

    (hook.band, min(hook.from, hook.to), max(hook.from, hook.to), left, reason)
  })

  outcomes.sorted()
}

test "bands that lie the same way play the same, wherever and whichever way they were strung" (
  seed: u32,
) {
  set_time_limit(120s)
  var rng = random.new(seed)
  var board = tangled_board(edit rng)
  for _ in 0..8 {
    bands = board.bands.map(band => {
      back = turned_back(band.wraps)
      Band { ..band, wraps: starting_at(back, rng.below(back.size + 1)) }
    })

    restrung = lawful_board(board.pegs, bands, beads: board.beads)
    for peg in board.pegs {
      expect pull_outcome(restrung, peg) == pull_outcome(board, peg)
      expect hook_outcomes(restrung, peg) == hook_outcomes(board, peg)
    }

    board = after(board, rng.choice(candidates(board)) else return) else continue
  }
}

import random
import ./board { Board }
import ./grid { all_holes, names }
import ./model
import ./moves
import ./notation { at, board_of, holes, pegs_of }
import ./positions { foldings }

// Reads the span's start, the peg to hook, and the span's end.
fn hook_of(text: Str) -> Hook {
  [from, peg, to] = holes(text) else panic("a hook has three holes")
  Hook { band: 0, from, to, peg }
}

fn after_hooking(text: Str, take board: Board) -> Text {
  board.hook(hook_of(text))
  pegs_of(board.bands[0])
}

test "a hook moves no bead, and stores a snap that does" {
  var board = board_of(["A5 I5 E7"], spares: "E1", beads: "E3")
  board.hook(hook_of("A5 E1 I5"))
  expect pegs_of(board.bands[0]) == "A5 E1 I5 E7" and names(board.beads) == "E3"
  _ = board.pull(at("E1"))
  expect pegs_of(board.bands[0]) == "A5 I5 E7" and names(board.beads) == "E4"
}

test "a band can be hooked inward, and then snaps outward" {
  var board = board_of(["A2 I2 E7"], spares: "E5", beads: "E3")
  board.hook(hook_of("A2 E5 I2"))
  _ = board.pull(at("E5"))
  expect pegs_of(board.bands[0]) == "A2 I2 E7" and names(board.beads) == "E2"
}

test "a hook can lift the band off a peg" {
  expect after_hooking("C4 A1 G4", board_of(["C4 G4 G6 C6"], spares: "A1")) == "A1 G4 G6 C6"
}

test "a band that hangs on one peg can be stretched to a second" {
  var board = board_of(["A1 C1"], spares: "C5 C7")
  _ = board.pull(at("A1"))
  expect after_hooking("C1 C5 C1", board) == "C1 C5"
  expect after_hooking("C1 C7 C1", board) fails HookRefusal.blocked(at("C5"))
}

test "a hanging band keeps the way that it goes round its peg" {
  var board = board_of(["A1 C3 C1"], spares: "G1")
  _ = board.pull(at("A1"))
  _ = board.pull(at("C3"))
  board.hook(hook_of("C1 G1 C1"))
  expect board.bands[0].wraps.map(wrap => wrap.is_clockwise()) == [false, false]
}

test "a band stretches exactly to its limit, and no further" {
  expect after_hooking("A4 E1 E4", board_of(["A4 E4"], spares: "E1", limit: 12)) == "A4 E1 E4"
  expect after_hooking(
    "A4 E1 E4",
    board_of(["A4 E4"], spares: "E1", limit: 11),
  ) fails HookRefusal.too_long(12_000_000)
}

test "a peg in the triangle, or exactly on its side, is in the way" {
  expect after_hooking("A5 E1 I5", board_of(["A5 I5"], spares: "E1 E3")) fails HookRefusal.blocked(
    at("E3")
  )
  expect after_hooking("A5 E1 I5", board_of(["A5 I5"], spares: "E1 G3")) fails HookRefusal.blocked(
    at("G3")
  )
  expect after_hooking("A5 E1 I5", board_of(["A5 I5"], spares: "E1 H3")) == "A5 E1 I5"
}

test "only a spare peg can be hooked" {
  board = board_of(["A5 I5", "E1 G1"])
  expect after_hooking("A5 E1 I5", board) fails HookRefusal.not_spare
  expect after_hooking("A5 C2 I5", board) fails HookRefusal.not_spare
}

test "a band can't be hooked across itself, or along its own line" {
  expect after_hooking("I5 E1 A5", board_of(["A5 I5"], spares: "E1")) fails HookRefusal.tangled
  expect after_hooking(
    "G6 E1 C6",
    board_of(["A4 I4 G6 C6"], spares: "E1"),
  ) fails HookRefusal.tangled
  expect after_hooking("A5 I5 E5", board_of(["A5 E5"], spares: "I5")) fails HookRefusal.no_hold
}

test "one strand of a doubled band can't be hooked across the other" {
  // The band runs east along the top of these pegs, and back underneath them.
  board = board_of(["A4 C4 G4 I4 G4 C4"], spares: "E1 E7")
  expect after_hooking("C4 E1 G4", board) == "A4 E1 I4 G4 C4"
  expect after_hooking("G4 E7 C4", board) == "A4 C4 G4 I4 E7"
  expect after_hooking("G4 E1 C4", board) fails HookRefusal.tangled
  expect after_hooking("C4 E7 G4", board) fails HookRefusal.tangled
}

fn crossings_of(corners: Str) -> Int {
  board = board_of([corners])
  model.self_crossings(board.bands[0], board.pegs)
}

test crossings_of {
  "A1 C4 E1 E5 A5"    => 0
  "A4 C4 G4 I4 G4 C4" => 0
  "A1 E5 E1 A5"       => 1
  "A1 E1 E5 A1 E1 E5" => 1
  "E1 G7 A3 I3 C7"    => 5
}

// What the model makes of leading each strand that the hook could mean round its peg.
fn detours(band: Band, hook: Hook) -> List<Band> {
  var found = List<Band>()
  for span, wrap in band.wraps {
    if (wrap.peg, wrap.to) == (hook.from, hook.to) {
      found.push(model.with_detour(band, span, hook.peg))
    }
  }

  found
}

test "a hook is made exactly when one strand can go round the peg without crossing another" (
  seed: u32,
) {
  var rng = random.new(seed)
  pegs = rng.sample(all_holes, 6)
  for board in foldings(edit rng, model.untangled(edit rng, pegs), pegs) {
    band = board.bands[0]
    expect model.self_crossings(band, pegs) == 0
    for peg in pegs.filter(peg => board.is_spare(peg)) {
      for wrap in band.wraps {
        hook = Hook { band: 0, from: wrap.peg, to: wrap.to, peg }
        if turn(hook.from, peg, hook.to) == 0 or pegs.any(other => hook.passes_over(other)) {
          continue
        }

        lawful = detours(band, hook).first_where(led => model.self_crossings(led, pegs) == 0) else {
          expect board.plan_hook(hook) fails HookRefusal.tangled
          continue
        }

        expect model.winds_the_same(board.plan_hook(hook), lawful, pegs)
      }
    }
  }
}

test "however a band is tangled, no hook makes it cross itself more often" (seed: u32) {
  var rng = random.new(seed)
  pegs = rng.sample(all_holes, 6)
  for board in foldings(edit rng, model.tangle(edit rng, pegs), pegs) {
    before = model.self_crossings(board.bands[0], pegs)
    for hook in pegs.flat_map(peg => moves.allowed_hooks(board, peg)) {
      expect model.self_crossings(board.plan_hook(hook), pegs) <= before
    }
  }
}

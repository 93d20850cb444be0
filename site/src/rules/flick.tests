import ./helpers { at }
import ./sweep { Corner }

// Where a bead at E4 ends up, if snaps that go these ways all cross it.
fn landing(headings: [Step]) -> Text {
  sweep = Corner { from: at("A7"), tip: at("E1"), to: at("I7") }.release([])
  flick(at("E4"), headings.map(heading => Push { sweep, heading }), []).to.name()
}

test "snaps add up to one step, and opposite ones cancel" {
  (up, down, right) = (Step { y: -1 }, Step { y: 1 }, Step { x: 1 })
  expect landing([up, right]) == "F3" and landing([right, up]) == "F3"
  expect landing([Step { x: 1, y: -1 }, Step { x: 1, y: 1 }]) == "F4"
  expect landing([up, down]) == "E4" and landing([down, down, up]) == "E4"
}

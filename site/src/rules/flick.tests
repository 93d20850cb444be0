import ./notation { at }
import ./sweep { Corner }

fn beside_e4(x: Int, y: Int) -> Hole { Hole { x: 4 + x, y: 3 + y } }

// A corner that snaps this way, and lands on E4.
fn push_across_e4(heading: Step) -> Push {
  Step { x, y } = heading
  corner = Corner { from: beside_e4(y, -x), tip: beside_e4(-x, -y), to: beside_e4(-y, x) }
  Push { sweep: corner.release([]), heading }
}

// Where a bead at E4 ends up, if snaps that go these ways all cross it.
fn landing(headings: [Step]) -> Text {
  flicked = flick(at("E4"), headings.map(heading => push_across_e4(heading)), [])
  expect flicked.heading is not none
  flicked.to.name()
}

test "snaps add up to one step, and opposite ones cancel" {
  (up, down, right) = (Step { y: -1 }, Step { y: 1 }, Step { x: 1 })
  expect landing([up, right]) == "F3" and landing([right, up]) == "F3"
  expect landing([Step { x: 1, y: -1 }, Step { x: 1, y: 1 }]) == "F4"
  expect landing([up, down]) == "E4" and landing([down, down, up]) == "E4"
}

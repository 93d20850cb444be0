import ./band { Band }
import ./grid { names }
import ./notation { holes }

fn wraps_round(corners: Str) -> List<Wrap> { Band.around(holes(corners), 0).wraps }

fn pegs_in(wraps: [Wrap]) -> Text { names(wraps.map(wrap => wrap.peg)) }

test "a band is followed clockwise from just after its rightmost peg, or the lower of two" {
  corners = each("A7 C1 I2 I4", "I2 I4 A7 C1", "I4 I2 C1 A7")
  expect pegs_in(as_followed(wraps_round(corners)).0) == "A7 C1 I2 I4"
}

test "a figure of eight is followed from its rightmost peg, toward the neighbor further right" {
  corners = each("A1 A5 I1 H5", "H5 I1 A5 A1")
  expect pegs_in(as_followed(wraps_round(corners)).0) == "H5 A1 A5 I1"
}

test "a band can be listed from each of its pegs, both ways round" {
  wraps = wraps_round("A1 E1 E5")
  expect listings(wraps, _ => true).map(listed => pegs_in(listed)).sorted()
    == ["A1 E1 E5", "A1 E5 E1", "E1 A1 E5", "E1 E5 A1", "E5 A1 E1", "E5 E1 A1"]
  expect listings(wraps, wrap => wrap.peg.name() == "E1").map(listed => pegs_in(listed))
    == ["E1 E5 A1", "E1 A1 E5"]
}

import ../rules/band { Band }
import ../rules/notation { at, holes }

test "a snapping band takes up each peg only once it has reached it" {
  around = Surroundings { pegs: holes("A6 I6 C4 G4"), inner_bands: [] }
  slip = Band.around(holes("A6 E1 I6"), 0).snap(around.pegs).slips[0]
  expect sliding(slip, 0.0, around).map(post => post.at) == holes("A6 E1 I6").map(center)
  expect sliding(slip, 0.3, around).size == 3
  expect sliding(slip, 0.4, around)[1].at == center(at("C4"))
  expect sliding(slip, 1.0, around).map(post => post.at) == holes("A6 C4 E4 G4 I6").map(center)
}

expect sway(0.0) == 0.0 and sway(25.0) > 0.05 and sway(quiver_time) == 0.0

import ./grid { all_holes, names }
import ./model
import ./notation { at, holes }

fn corner(text: Str) -> Corner {
  [from, tip, to] = holes(text) else panic("a corner has three holes")
  Corner { from, tip, to }
}

fn new_path_of(text: Str, pegs: Str) -> Text { names(corner(text).release(holes(pegs)).path) }

fn area_of(text: Str, pegs: Str) -> Text {
  sweep = corner(text).release(holes(pegs))
  names(all_holes.filter(hole => sweep.covers(hole)))
}

test "a corner straightens if nothing is in its triangle" {
  expect new_path_of("A5 E1 I5", "A5 I5 E6 B2") == "A5 I5"
}

test "only the outermost pegs catch the band" {
  expect new_path_of("A5 E1 I5", "E4 F3 E5 D3") == "A5 D3 F3 I5"
  expect new_path_of("I5 E1 A5", "E4 F3 E5 D3") == "I5 F3 D3 A5"
}

test "pegs that are exactly in line are all touched, in order" {
  expect new_path_of("A5 E1 I5", "G5 C5 E5") == "A5 C5 E5 G5 I5"
  expect new_path_of("A5 E1 I5", "E3 C4") == "A5 C4 E3 I5"
}

test "a hairpin draws back, and sweeps nothing" {
  expect new_path_of("A1 E1 A1", "A1") == "A1"
  expect area_of("A1 E1 A1", "A1") == ""
  expect area_of("A1 E1 I1", "") == ""
}

test "the swept area has the line where the band lands, and not the one that it left" {
  expect area_of("A3 C1 E3", "") == "C2 B3 C3 D3"
}

test "a peg shelters the holes behind it" {
  expect area_of("A5 E1 I5", "E3") == "E2 D3 E3 F3 C4 G4"
}

test "a corner snaps square to the line between its ends" {
  expect corner("A5 E1 I5").heading() == Step { y: 1 }
  expect corner("I5 B4 A5").heading() == Step { y: 1 }
  expect corner("A1 A4 E4").heading() == Step { x: 1, y: -1 }
  expect corner("A1 C3 E5").heading() is none
}

test "a step is forward just if it takes the tip nearer to the line between the ends" (
  corner: Corner,
) {
  for x in -1..=1 {
    for y in -1..=1 {
      step = Step { x, y }
      expect corner.is_forward(step) == model.nears_line(corner.from, corner.tip, corner.to, step)
    }
  }
}

test "the new path bends only round pegs that hold it out" (corner: Corner, pegs: List<Hole>) {
  path = corner.release(pegs).path
  bend = turn(corner.from, corner.tip, corner.to)
  for i in 2..path.size { expect turn(path[i - 2], path[i - 1], path[i]) * bend >= 0 }
  expect Set.of(path).size == path.size
}

test "a peg in the swept area is one that the band now leans on" (
  corner: Corner,
  pegs: List<Hole>,
) {
  sweep = corner.release(pegs)
  for peg in pegs { expect sweep.path.has(peg) or not sweep.covers(peg) }
}

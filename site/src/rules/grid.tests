import math { tau }
import ./notation { at }

expect at("A1") == Hole { x: 0, y: 0 }
expect Hole { x: 8, y: 6 }.name() == "I7"

expect turn(at("A1"), at("C1"), at("C3")) > 0
expect turn(at("A1"), at("C3"), at("C1")) < 0

expect at("E4").is_between(at("A1"), at("I7"))
expect not at("B2").is_between(at("A1"), at("I7"))
expect not at("A1").is_between(at("A1"), at("I7"))
expect not at("I7").is_between(at("A1"), at("E4"))

expect distance(at("A1"), at("E4")) == 5_000_000
expect distance(at("A1"), at("B2")) == 1_414_214

expect at("A1").after(Step { x: 1, y: 1 }) == at("B2")
expect at("I4").after(Step { x: 1 }) is none

test "a step is rounded to the nearest of the eight directions" (a: Hole, b: Hole) {
  step = a.step_to(b)
  angle = (F64(step.y).atan2(F64(step.x)) / tau * 8.0).round() * tau / 8.0
  x = angle.cos().round().to_int_clamped(-1, 1)
  y = angle.sin().round().to_int_clamped(-1, 1)
  expect step.to_neighbor() == if a == b { Step {} } else { Step { x, y } }
}

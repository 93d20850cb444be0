// How the page draws a band, in a snap and at rest.
import test_tabs { wait }
import ./drawing/tracing { shows_loop, times_drawn_round, traced }
import ./page_helpers/acting { drag, play, press_with }
import ./page_helpers/opening { open_puzzle }
import ./page_helpers/reading { band_path, caption, mid_span, readings, red, score, spot }

with test_tabs

test "a snap plays out, and the band comes to rest on its new pegs" {
  tab = open_puzzle(2)
  tab.click("Peg E4")
  wait(100ms)
  in_flight = band_path(tab, red)
  wait(1s)
  at_rest = band_path(tab, red)

  // The new span runs up the left of B7 and B1.
  expect at_rest.contains("173 690 L 173 90") and not in_flight.contains("173 690 L 173 90")
}

test "undoing in the middle of a snap puts the band straight back" {
  tab = open_puzzle(2)
  at_first = band_path(tab, red)
  tab.click("Peg E4")
  wait(100ms)
  tab.click("Undo")
  expect band_path(tab, red) == at_first
}

test "a band that's looped right round a peg shows its loop, which is why a hook is refused" {
  set_time_limit(120s)
  tab = open_puzzle(13)
  tab.set_reduced_motion(true)
  tab.press("w")
  tab.click("Copy puzzle 13")
  press_with(tab, "peg", "A7")
  tab.click("Try it")
  play(tab, ["A3", "C7", "I3"])
  (looped, peg) = (traced(band_path(tab, red)), spot("E4"))
  expect times_drawn_round(looped, peg).abs() == 2 and shows_loop(looped, peg)
  drag(tab, mid_span(tab, red, "E4", "G7"), spot("A7"))
  expect caption(tab) == "Can’t hook the red band over A7: it would cross itself."

  tab.click("Edit from here")
  expect caption(tab).contains("Restrung the red band")
  tab.click("Try it")
  plain = traced(band_path(tab, red))
  expect times_drawn_round(plain, peg).abs() == 1 and not shows_loop(plain, peg)
  drag(tab, mid_span(tab, red, "E4", "G7"), spot("A7"))
  expect readings(tab)[red] == "19.6 of 33" and score(tab)[1] == "1"
}

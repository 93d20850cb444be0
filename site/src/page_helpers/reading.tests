// Ways for page tests to read the page back. None of them changes it.
import test_tabs { BrowserTab, css }
import ../drawing/point { Point }
import ../drawing/tracing { nearest_on, traced }
import ../rules/grid { all_holes }
import ../rules/notation { at }

// The first two bands, by their places on the board.
pub const red = 0
pub const green = 1

// The holes that have this kind of thing, such as "Bead", in reading order.
pub fn holes_with(tab: BrowserTab, thing: Str) -> Text {
  names = all_holes.map(hole => hole.name())
  names.filter(name => tab.count(css("[aria-label='{thing} {name}']")) > 0).join(" ")
}

pub fn caption(tab: BrowserTab) -> Text { tab.texts(css(".caption [role=status]")).join("") }

// The beads in cups, the moves and the par.
pub fn score(tab: BrowserTab) -> List<Text> { tab.texts(css(".score dd")) }

// Each band's length and limit.
pub fn readings(tab: BrowserTab) -> List<Text> { tab.texts(css(".reading")) }

// All that the draft shows.
pub fn draft_shown(tab: BrowserTab) -> List<Text> {
  labels = ["Peg", "Spare peg", "Bead", "Cup"].map(thing => holes_with(tab, thing))
  labels + readings(tab) + [tab.value("Title")]
}

pub fn readiness(tab: BrowserTab) -> Text { tab.texts(css("#readiness")).join("") }

// Where a hole such as "E4" is in the board's picture.
pub fn spot(name: Str) -> Point {
  Point { x: F64(90 + 100 * at(name).x), y: F64(90 + 100 * at(name).y) }
}

pub fn band_path(tab: BrowserTab, band: Int) -> Text {
  tab.attribute(css("#board .band-{band} .band-body"), "d") else panic("a band has a path")
}

// The point of the band, as it's drawn, that's halfway between two pegs.
pub fn mid_span(tab: BrowserTab, band: Int, from: Str, to: Str) -> Point {
  nearest_on(traced(band_path(tab, band)), spot(from).toward(spot(to), 0.5))
}

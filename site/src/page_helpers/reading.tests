// Ways for page tests to read the page back. None of them changes it.
import test_tabs { BrowserTab, css }
import ../rules/grid { all_holes }

// The holes that have this kind of thing, such as "Bead", in reading order.
pub fn holes_with(tab: BrowserTab, thing: Str) -> Text {
  names = all_holes.map(hole => hole.name())
  names.filter(name => tab.count(css("[aria-label='{thing} {name}']")) > 0).join(" ")
}

pub fn caption(tab: BrowserTab) -> Text { tab.texts(css(".caption [role=status]")).join("") }

// The beads in cups, the moves and the par.
pub fn score(tab: BrowserTab) -> List<Text> { tab.texts(css(".score dd")) }

// Each band's length and limit.
pub fn readings(tab: BrowserTab) -> List<Text> { tab.texts(css(".reading")) }

// All that the draft shows.
pub fn draft_shown(tab: BrowserTab) -> List<Text> {
  labels = ["Peg", "Spare peg", "Bead", "Cup"].map(thing => holes_with(tab, thing))
  labels + readings(tab) + [tab.value("Title")]
}

pub fn readiness(tab: BrowserTab) -> Text { tab.texts(css("#readiness")).join("") }

// Opening a made puzzle's link, and finding it again in the list.
import json
import test_tabs { BrowserTab, css, open_blank_tab, open_tab, role }
import ./page_helpers/acting { play }
import ./page_helpers/opening { load_draft, open_puzzle }
import ./page_helpers/reading { caption, draft_shown, holes_with, readiness, score }
import ./rules/notation { at, pulls }
import ./state/shelf { Entry }
import ./workshop/code
import ./workshop/draft { Draft }
import ./workshop/made { key_of }
import ./workshop/samples { won_triangle }

with test_tabs

fn link_to(draft: Draft) -> Text { "/?made={code.write(draft)}" }

fn titled(title: Str) -> Draft {
  var draft = won_triangle()
  draft.retitle(title)
  draft
}

// The triangle with a spare peg, whose maker took two moves.
fn with_spare(title: Str) -> Draft {
  var draft = titled(title)
  draft.change(:toggle(:peg, at("A1")))
  draft.note_win(pulls("A1 E1"))
  draft
}

// The title and the stars of each of "Your puzzles".
fn your_puzzles(tab: BrowserTab) -> List<Text> {
  tab.click("Puzzles")
  titles = tab.texts(css(".made .title"))
  found = List.filled_by(titles.size, i => {
    "{titles[i]} {tab.count(css(".made:nth-child({i + 1}) .earned"))}"
  })

  tab.click("Close")
  found
}

test "a link opens its board, and a win there earns stars and leads on to the first unsolved number" {
  set_time_limit(120s)
  tab = open_puzzle(1)
  play(tab, ["E1", "A6"])
  progress = tab.stored(:local, "pull-the-peg.progress")
  tab.visit(link_to(won_triangle()))
  expect tab.texts(css("h2")) == ["Untitled"] and tab.address() == link_to(won_triangle())
  expect holes_with(tab, "Bead") == "E3" and holes_with(tab, "Cup") == "E4"
  expect tab.is_visible("Par") and score(tab) == ["0/1", "0", "1"]
  tab.click("Peg E1")
  expect caption(tab) == "Solved in 1 move. Nobody can do it in fewer!"
  expect tab.is_visible(role(:img, "3 of 3 stars")) and your_puzzles(tab) == ["Untitled 3"]
  tab.click("Next puzzle")
  expect tab.address() == "/?puzzle=2" and tab.stored(:local, "pull-the-peg.progress") == progress
}

test "a title is shown as plain text, and a link that's opened twice is listed once" {
  title = `<b>Näh & 輪ゴム?</b> #1+%`
  tab = open_tab(link_to(titled(title)))
  expect tab.texts(css("h2")) == [title] and tab.count(css("h2 b")) == 0
  tab.visit(link_to(titled(title)))
  tab.visit("/")
  tab.reload()
  expect your_puzzles(tab) == ["{title} 0"]
}

test "the list is newest first, and a result stays with its board whatever the title" {
  set_time_limit(120s)
  tab = open_tab(link_to(titled("One")))
  tab.click("Peg E1")
  tab.visit(link_to(with_spare("Two")))
  expect your_puzzles(tab) == ["Two 0", "One 3"]
  tab.visit(link_to(titled("Three")))
  expect your_puzzles(tab) == ["Three 3", "Two 0"]
  tab.click("Puzzles")
  tab.click("Remove Three")
  tab.click("Close")
  expect your_puzzles(tab) == ["Two 0"]
  tab.visit(link_to(titled("One")))
  expect your_puzzles(tab) == ["One 3", "Two 0"]
}

test "two tabs that open links side by side keep each other's puzzles and results" {
  set_time_limit(120s)
  (first, second) = (open_tab(link_to(titled("One"))), open_tab(link_to(with_spare("Two"))))
  first.click("Peg E1")
  second.click("Peg E1")
  expect your_puzzles(first) == ["Two 3", "One 3"]
}

test "a made puzzle has hints, and waits half-played" {
  set_time_limit(120s)
  tab = open_tab(link_to(with_spare("Two")))
  tab.click("Hint")
  expect caption(tab) == "Hint: pull E1. You can win in 1 move."
  tab.click("Peg I6")
  tab.press("n")
  expect tab.is_visible("First Snap")
  tab.click("Puzzles")
  tab.click(css(".made .tile"))
  expect holes_with(tab, "Peg") == "E1 A6" and score(tab)[1] == "1"
  expect tab.address() == link_to(with_spare("Two"))
  tab.click("Hint")
  expect caption(tab) == "There’s no way to win from here. Undo a move, and ask again."
}

test "a link that's cut short, or has no win, says so and saves nothing" {
  whole = link_to(won_triangle())
  var unwon = won_triangle()
  unwon.change(:toggle(:peg, at("A1")))
  links: List<Text> = [whole.first_bytes(whole.size - 1), "/?made=", "/?made=%FF", link_to(unwon)]
  tab = open_tab(links[each(0..4)])
  expect tab.is_visible("This link isn't a puzzle that can be played.")
  for key in ["h", "n", "z"] { tab.press(key) }
  expect tab.count(css("#board")) == 0 and your_puzzles(tab) == [] and tab.stored_keys(:local) == []
  tab.click("Play puzzle 1")
  expect tab.is_visible("First Snap") and tab.address() == "/?puzzle=1"
}

test "every thumbnail shows its cups" {
  tab = open_tab(link_to(won_triangle()))
  tab.click("Puzzles")
  expect tab.count(css(".made .thumbnail .cup[cx='490'][cy='390']")) == 1
  expect tab.count(css(".thumbnail:has(.cup)")) == 19
}

// These were shared when the way round that a band was strung could change a flick. They have the
// same board. One's win was to pull H7 alone, and Two's is to pull F6 first.
const one = "AQUCJSkyPQEeARUBBSkCJTI9FANPbmU9gA"
const two = "AQUCJSkyPQEeARUBBSk9MiUCFANUd28yPYA"

// The same band as One's, with Two's win. Its par was 1.
const three = "AQUCJSkyPQEeARUBBSkCJTI9FAVUaHJlZTI9gA"

test "an old link opens if its win still works, and is refused if it doesn't" {
  tab = open_tab("/?made={two}")
  expect tab.texts(css("h2")) == ["Two"] and tab.is_visible("Par") and score(tab)[2] == "2"
  tab.visit("/?made={one}")
  expect tab.is_visible("This link isn't a puzzle that can be played.")
}

test "a saved draft whose win has stopped working keeps its board and title, and wants a new win" {
  set_time_limit(120s)
  tab = open_blank_tab()
  load_draft(tab, one)
  expect draft_shown(tab) == ["C1 B5 F5 F6 H7", "", "D4", "D3", "18.4 of 20", "One"]
  tab.click("Share")
  expect tab.has_text(css(".share"), "It needs a win on this board.")
  tab.click("Try it now")
  play(tab, ["F6", "H7"])
  expect readiness(tab) == "Ready to share."
}

// A browser that has these links in "Your puzzles", each with a par of 1.
fn with_saved_links(links: [Str]) -> BrowserTab {
  entries = links.map(link => {
    draft = code.read(link) else code.read(two) else panic("Two can be read")
    Entry { board_key: key_of(draft.board), code: link, par: 1 }
  })

  tab = open_blank_tab()
  tab.store(:local, "pull-the-peg.made", "\{\"entries\":{json.encode(entries)}}")
  tab.visit("/")
  tab
}

test "Your puzzles leaves out a link whose win has stopped working, and the others still open" {
  tab = with_saved_links([one, code.write(titled("Other"))])
  expect your_puzzles(tab) == ["Other 0"]
  tab.click("Puzzles")
  tab.click(css(".made .tile"))
  expect tab.texts(css("h2")) == ["Other"]

  tab.click("Puzzles")
  tab.click("Remove Other")
  expect tab.has_text(css(".shelf"), "A puzzle that you share")
}

test "a listed puzzle's stars go by the par that it opens with" {
  set_time_limit(120s)
  tab = with_saved_links([three])
  tab.click("Puzzles")
  tab.click(css(".made .tile"))
  play(tab, ["F6", "H7"])
  expect tab.is_visible(role(:img, "3 of 3 stars")) and your_puzzles(tab) == ["Three 3"]
}

// Ways for page tests to open the page.
import json
import test_tabs { BrowserTab, open_blank_tab, open_tab }
import ../rules/board { Board }
import ../workshop/code
import ../workshop/draft { Draft }
import ../workshop/layout { Layout }

pub const draft_key = "pull-the-peg.draft"

pub fn open_puzzle(number: Int) -> BrowserTab { open_tab("/?puzzle={number}") }

// A touch screen has to be there before the page loads.
pub fn open_device(address: Str, has_touch: Bool = false) -> BrowserTab {
  tab = open_blank_tab()
  if has_touch { tab.add_touch_screen() }
  tab.visit(address)
  tab
}

// Opens the Workshop afresh, in a browser that has saved this code as its draft.
pub fn load_draft(tab: BrowserTab, saved: Str) {
  tab.store(:local, draft_key, json.encode(saved))
  tab.visit("/?workshop")
}

// The code of a draft that has this board, and no title or win.
pub fn code_of(board: Board) -> Text { code.write(Draft(Layout.of(board))) }

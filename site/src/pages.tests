// Steps that the page tests share.
import test_tabs { BrowserTab, css, open_tab, wait }

// Waits for the search to catch up.
pub fn settle() { wait(1s) }

pub fn open_page() -> BrowserTab {
  tab = open_tab("/")
  settle()
  tab
}

pub fn start_from(tab: BrowserTab, example: Str) {
  tab.click("Start from")
  tab.click(example)
  settle()
}

pub fn enter_piece(tab: BrowserTab, number: Int, length: Str, width: Str) {
  tab.type("Length of piece {number}", length)
  tab.type("Width of piece {number}", width)
  settle()
}

// The marks on the pieces of the first offer, in alphabetical order.
pub fn first_marks(tab: BrowserTab) -> List<Text> {
  tab.texts(css(".offer:first-child .tag")).sorted()
}

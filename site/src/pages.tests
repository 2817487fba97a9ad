// Steps that the page tests share.
import test_tabs { BrowserTab, css, open_tab, wait }

// Waits for the search to catch up.
pub fn settle() { wait(1s) }

pub fn open_page() -> BrowserTab {
  tab = open_tab("/")
  settle()
  tab
}

pub fn start_from(tab: BrowserTab, example: Str) {
  tab.click("Start from")
  tab.click(example)
  settle()
}

pub fn enter_piece(tab: BrowserTab, number: Int, length: Str, width: Str) {
  tab.type("Length of piece {number}", length)
  tab.type("Width of piece {number}", width)
  settle()
}

// The marks on the pieces of the first offer, in alphabetical order.
pub fn first_marks(tab: BrowserTab) -> List<Text> {
  tab.texts(css(".offer:first-child .tag")).sorted()
}

// Reserves the layout that's open.
pub fn reserve_for(tab: BrowserTab, customer: Str) {
  tab.type("Customer", customer)
  tab.click("Reserve")
}

pub fn reserve_calacatta(tab: BrowserTab, customer: Str) {
  tab.click("Open Calacatta Oro")
  reserve_for(tab, customer)
}

pub fn show_reserved(tab: BrowserTab) { tab.click(css("[role=tab]:nth-of-type(3)")) }

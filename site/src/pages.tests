// Steps that the page tests share.
import json
import test_tabs { BrowserTab, css, open_tab, wait }
import ./draft { Draft, Row }
import ./drawings { DrawnSlab, read_slabs }
import ./stock

pub const first_card = ".offer:first-child"

pub const unreadable = "The saved reservations can't be read"
pub const save_failed = "That couldn't be saved, so the reservations haven't changed."

// Saved reservations in which no list can be found.
pub const cut_short_ledger = `{"holds":[{"cust`

// Waits for the search to catch up.
pub fn settle() { wait(1s) }

pub fn open_page() -> BrowserTab {
  tab = open_tab("/")
  settle()
  tab
}

pub fn start_from(tab: BrowserTab, example: Str) {
  tab.click("Start from")
  tab.click(example)
  settle()
}

pub fn enter_piece(tab: BrowserTab, number: Int, length: Str, width: Str) {
  tab.type("Length of piece {number}", length)
  tab.type("Width of piece {number}", width)
  settle()
}

// The marks on the pieces of the first offer, in alphabetical order.
pub fn first_marks(tab: BrowserTab) -> List<Text> { tab.texts(css("{first_card} .tag")).sorted() }

// Reserves the layout that's open.
pub fn reserve_for(tab: BrowserTab, customer: Str) {
  tab.type("Customer", customer)
  tab.click("Reserve")
}

pub fn reserve_first_card(tab: BrowserTab, customer: Str) {
  tab.click(css("{first_card} button"))
  reserve_for(tab, customer)
}

pub fn reserve_calacatta(tab: BrowserTab, customer: Str) {
  tab.click("Open Calacatta Oro")
  reserve_for(tab, customer)
}

// The Reserved tab's label ends with a count, so this goes by a part of the label.
pub fn show(tab: BrowserTab, screen: Str) { tab.click(css("[role=tab]", showing: screen)) }

pub fn show_reserved(tab: BrowserTab) { show(tab, "Reserved") }

pub fn reserved_count(tab: BrowserTab) -> Text {
  [count] = tab.texts(css("[role=tab] .badge")) else panic("just one tab has a count")
  count
}

// Replaces the job with pieces of these lengths and widths.
pub fn enter_job(tab: BrowserTab, sizes: [(Int, Int)], is_mirrored: Bool = false) {
  var draft = Draft {}
  draft.replace_rows(sizes.map(((length, width)) => Row {
    id: 0,
    length: "{length}",
    width: "{width}",
    is_mirrored,
  }))

  tab.store(:unsent, "job", json.encode(draft))
  settle()
}

// The opening job's first offer, cut for Ada, as the first version with cuts saved it. A change
// to how remnants are found has to leave these two readable.
pub const adas_cut = `{"customer":"Ada","slabs":[`
  + `{"block":322,"number":3,"leaves":{"left":77,"top":76,"right":3174,"bottom":1122}},`
  + `{"block":322,"number":4,"leaves":{"left":2175,"top":91,"right":3233,"bottom":623}}],`
  + `"layout":{"job":{"pieces":[`
  + `{"name":"Island top","length":2100,"width":950,"vein":"along","is_mirrored":false},`
  + `{"name":"Counter","length":1800,"width":620,"vein":"along","is_mirrored":false},`
  + `{"name":"Backsplash","length":1200,"width":600,"vein":"along","is_mirrored":true}],"kerf":4},`
  + `"places":[{"slab":1,"rect":{"left":71,"top":180,"right":2171,"bottom":1130}},`
  + `{"slab":1,"rect":{"left":1299,"top":1312,"right":3099,"bottom":1932}},`
  + `{"slab":0,"rect":{"left":95,"top":1318,"right":1295,"bottom":1918}}]},"cut":true}`

pub fn open_after_adas_cut() -> BrowserTab {
  tab = open_tab("/")
  store_ledger(tab, json.encode(stock.opening_ledger()).replace(`]}]}`, `]},` + adas_cut + `]}`))
  settle()
  tab
}

// The slabs and the price on one of the shortlist's cards.
pub fn card(tab: BrowserTab, nth: Int) -> Text {
  within = ".offer:nth-child({nth})"
  "{tab.texts(css("{within} figcaption")).join(" + ")} at {tab.texts(css("{within} .price"))[0]}"
}

pub fn is_offered(tab: BrowserTab, slab: Str) -> Bool {
  tab.count(css(".offer [data-slab='{slab}']")) > 0
}

pub fn choices(tab: BrowserTab) -> List<Text> { tab.texts(css("dialog .segmented button")) }

pub fn cut_list_column(tab: BrowserTab, heading: Str) -> List<Int> {
  tab.texts(css("dialog td[data-label='{heading}']")).filter_map(text => text.to_int())
}

// A question takes no answer until it's on screen.
pub fn answer(tab: BrowserTab, button: Str) {
  wait(200ms)
  tab.click(button)
}

// Asks to mark a customer's job as cut, and gives the question's words.
pub fn ask_to_cut(tab: BrowserTab, customer: Str) -> Text {
  show_reserved(tab)
  tab.click("Mark as cut for {customer}")
  tab.texts(css("dialog p")).join(" ")
}

pub fn mark_as_cut(tab: BrowserTab, customer: Str) {
  _ = ask_to_cut(tab, customer)
  answer(tab, "Mark as cut")
  settle()
}

// Asks to take back a customer's cut, and gives the question's words.
pub fn ask_to_take_back(tab: BrowserTab, customer: Str) -> Text {
  show_reserved(tab)
  tab.click("Not cut after all for {customer}")
  tab.texts(css("dialog p")).join(" ")
}

pub fn take_back(tab: BrowserTab, customer: Str) {
  _ = ask_to_take_back(tab, customer)
  answer(tab, "Not cut after all")
  settle()
}

// Saves text that can't be read, and gives the question that recovering it asks.
pub fn ask_to_recover(tab: BrowserTab, damaged: Str) -> Text {
  store_ledger(tab, damaged)
  tab.click("See which can be kept")
  tab.texts(css("dialog p")).join(" ")
}

pub fn show_shortlist(tab: BrowserTab) {
  tab.click("Shortlist")
  settle()
}

// A ticket's drawing, and all of its words.
pub fn read_ticket(tab: BrowserTab, customer: Str) -> (List<DrawnSlab>, List<Text>) {
  show_reserved(tab)
  tab.click("Cut ticket for {customer}")
  ticket = (read_slabs(tab, "dialog"), tab.texts(css("dialog :is(p, td)")))
  tab.click("Close")
  ticket
}

pub fn saved_text(tab: BrowserTab) -> Text {
  tab.stored(:unsent, "reservations") else panic("no ledger was saved")
}

// Saves a ledger's text as another tab would, or removes it.
pub fn store_ledger(tab: BrowserTab, text: Str?, is_heard: Bool = true) {
  tab.store(:unsent, "reservations", text, is_heard: is_heard)
}

// Changes a part of the saved ledger's text, wherever that part is found.
pub fn damage(tab: BrowserTab, sound: Str, damaged: Str) {
  expect saved_text(tab).contains(sound)
  store_ledger(tab, saved_text(tab).replace(sound, damaged))
  settle()
}

// What the yard says under one of a block's slabs.
pub fn in_yard(tab: BrowserTab, block: Int, nth: Int) -> List<Text> {
  tab.click("The yard")
  tab.texts(css(".rack[data-block='{block}'] li:nth-child({nth}) > span"))
}

import test_tabs { BrowserTab, css }
import ./pages { enter_job, open_after_adas_cut, open_page, reserve_for, show_reserved }

with test_tabs

fn expect_first_line_in_view(tab: BrowserTab) {
  cells = css("dialog tbody tr:first-of-type td")
  expect tab.texts(cells)
    == ["A", "Island top", "2100 × 950", "Lengthwise", "322-4", "1089", "152", "2100", "950"]
  frame = tab.bounding_box(css("dialog"))
  for cell in tab.bounding_boxes(cells) {
    expect frame.x <= cell.x and cell.x + cell.width <= frame.x + frame.width
  }

  expect not tab.overflows_horizontally(css("dialog, dialog [aria-label='Cut list']"))
}

test "a piece's figures are all in view on a tablet and a phone, in a layout and on its ticket" {
  set_time_limit(2m)
  tab = open_page()
  tab.resize(each(820, 390), 1100)
  tab.click("Open Calacatta Oro")
  expect_first_line_in_view(tab)
  reserve_for(tab, "Ada")
  show_reserved(tab)
  tab.click("Cut ticket for Ada")
  expect_first_line_in_view(tab)
}

test "a remnant's cut list measures from its edges, and its longer names are all in view" {
  set_time_limit(2m)
  tab = open_after_adas_cut()
  enter_job(tab, [(1500, 1030)])
  tab.click("Open Calacatta Oro")
  expect tab.texts(css("dialog tbody td")) == [
    "A", "Piece A", "1500 × 1030", "Lengthwise", "322-3R1", "5", "5", "1500", "1030",
    "322-3R2", "Remnant", "1583 × 1036", "Lengthwise", "322-3R1", "1509", "5", "1583", "1036",
  ]
  for width in [390, 769, 820] {
    tab.resize(width, 1100)
    expect not tab.overflows_horizontally(css("dialog, dialog [aria-label='Cut list']"))
  }
}

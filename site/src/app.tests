import json
import test_tabs { css }
import ./draft { Draft, Row, most_rows }
import ./drawings { expect_lawful, read_slabs }
import ./pages { open_page, settle }

with test_tabs

test "the longest job that the form takes is laid out by the rules" {
  set_time_limit(2m)
  var longest = Draft {}
  longest.replace_rows(List.filled_by(most_rows, n => Row {
    id: 0,
    length: "{400 + n * 37}",
    width: "{200 + n * 113 % 450}",
    vein: :either,
    is_mirrored: n % 4 == 0,
  }))

  tab = open_page()
  tab.store(:unsent, "job", json.encode(longest))
  settle()
  expect tab.is_disabled("Add a piece")
  slabs = read_slabs(tab, ".offer:first-child")
  expect slabs.sum(slab => slab.cuts.size) == 26 + 7
  expect_lawful(slabs, 4.0)
}

test "each screen fits a phone" {
  tab = open_page()
  tab.resize(360, 740)
  for screen in [3, 2, 1] {
    tab.click(css("[role=tab]:nth-of-type({screen})"))
    expect not tab.overflows_horizontally(css("html"))
  }

  tab.click("Open Calacatta Oro")
  expect not tab.overflows_horizontally(css("dialog"))
}

test "no clicking or typing at random breaks the page" {
  set_time_limit(2m)
  open_page().run_random_steps(80)
}

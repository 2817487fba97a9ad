// README.md's example, step by step. If a figure here has to change, change it there too.
import test_tabs { css }
import ./pages {
  answer, ask_to_cut, first_card, open_page, reserve_for, reserved_count, show_reserved,
}

with test_tabs

test "the opening kitchen goes from its first card to the rack, as README.md says" {
  set_time_limit(2m)
  tab = open_page()
  expect [1, 2, 3].map(
    nth => "{tab.value("Length of piece {nth}")} × {tab.value("Width of piece {nth}")}"
  ) == ["2100 × 950", "1800 × 620", "1200 × 600"]
  expect tab.is_checked("Mirrored pair of piece 3") and tab.value("Saw width") == "4"

  expect tab.is_visible("7 of 9 blocks can take this job")
  expect tab.texts(css("{first_card} .summary > *")) == [
    "Calacatta Oro",
    "€5,068",
    "Block 322, slabs 3 and 4",
    "Leaves 3.80 m² in 2 remnants, one enough for an island",
    "Open layout",
  ]

  tab.click(css("{first_card} button"))
  expect tab.texts(css("dialog tbody tr:first-of-type td"))[1..7]
    == ["Island top", "2100 × 950", "Lengthwise", "322-4", "1089", "152"]

  expect reserved_count(tab) == "3"
  reserve_for(tab, "Ada")
  show_reserved(tab)
  expect reserved_count(tab) == "4" and tab.is_visible("Cut ticket for Ada")

  expect ask_to_cut(tab, "Ada")
    == "322-3R1 (3097 × 1046 mm) and 322-4R1 (1058 × 532 mm) go on the rack."
  answer(tab, "Mark as cut")
  expect tab.texts(css(".cut-jobs h2")) == ["Cut", "Ada"]

  tab.click("The yard")
  for (remnant, price) in [("322-3R1", "€1,361"), ("322-4R1", "€236")] {
    tab.click("Inspect slab {remnant}")
    expect tab.texts(css("dialog dd")).has(price)
    tab.click("Close")
  }
}

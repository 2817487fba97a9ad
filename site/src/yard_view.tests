import json
import test_tabs { css }
import ./drawings { read_slab }
import ./ledger { Hold, Ledger }
import ./pages {
  enter_job, enter_piece, open_after_adas_cut, open_page, settle, start_from, store_ledger,
}
import ./slab { SlabId }

with test_tabs

test "a piece that only flaws stand in the way of says so" {
  tab = open_page()
  start_from(tab, "An empty job")

  // Block 409 is too small for this, and block 240's vein runs the short way.
  enter_piece(tab, 1, "2500", "1500")
  no_fit = "No way was found to fit every piece on its free slabs."
  expect tab.texts(css("[data-block='409'] .reason")) == [no_fit]
  expect tab.texts(css("[data-block='240'] .reason")) == [no_fit]
  expect tab.texts(css("[data-block='322'] .reason"))
    == ["Large enough on paper, but no way was found around its flaws."]
  expect tab.count(css(".offer")) + tab.count(css(".reason")) == 9
  tab.click("The yard")
  expect tab.count(css(".slab-picture")) == 54
  expect tab.texts(css("[data-block='409'] .verdict")).has("No fit found")
  expect tab.texts(css("[data-block='322'] .verdict")).has("Flaws in the way")
}

test "a slab with no flaws isn't blamed for its neighbor's" {
  set_time_limit(2m)
  tab = open_page()
  start_from(tab, "Book-matched lobby wall")
  tab.click("The yard")
  expect tab.texts(css("[data-block='127'] .verdict"))[..2]
    == ["Flaws in another slab", "Flaws in the way"]
  tab.click("Inspect slab 127-1")
  expect tab.texts(css("dialog dd")).last() == "None"
}

test "a piece that's larger than any slab gets advice" {
  tab = open_page()
  enter_piece(tab, 1, "4000", "900")
  expect tab.is_visible("0 of 9 blocks can take this job") and tab.count(css(".reason")) == 9
  expect tab.is_visible(
    "Try splitting the largest piece at a seam, or letting its vein run either way."
  )
}

test "no slab is said to fit a job that's half typed" {
  tab = open_page()
  tab.click("The yard")
  expect tab.is_visible("Fits the job")
  tab.type("Width of piece 1", "")
  settle()
  expect not tab.is_visible("Fits the job")
}

test "a slab can be inspected" {
  tab = open_page()
  tab.click("The yard")
  tab.click("Inspect slab 322-3")
  expect tab.texts(css("dialog dd"))
    == ["3231 × 1939 mm", "6.03 m²", "€2,534", "Side to side", "1 crack, 2 pits"]
  expect tab.count(css("dialog .crack")) == 1 and tab.count(css("dialog .pit")) == 2
  tab.click("Close")
  expect tab.count(css("dialog")) == 0
}

test "a block that reservations rule out says so" {
  tab = open_page()
  var taken = Ledger()
  holds: List<(Int, List<Int>)> = [(322, [1, 2, 3, 4, 5, 6]), (114, [2, 4, 6])]
  for (block, numbers) in holds {
    expect taken.reserve(Hold("Ada", numbers.map(number => SlabId { block, number })))
  }

  store_ledger(tab, json.encode(taken))
  settle()
  expect tab.texts(css("[data-block='322'] .reason")) == ["Every slab is reserved."]
  expect tab.texts(css("[data-block='114'] .reason"))
    == ["No two free slabs are neighbors, as a mirrored pair needs."]
}

test "an empty shortlist names a piece that's too big for every slab, and no other" {
  set_time_limit(2m)
  tab = open_page()
  start_from(tab, "An empty job")
  tab.click("Add a piece")
  for (number, name, length, width) in [
    (1, "Long counter", "3400", "620"), (2, "Shelf", "600", "150"),
  ] {
    tab.type("Name of piece {number}", name)
    enter_piece(tab, number, length, width)
  }

  expect tab.is_visible("0 of 9 blocks can take this job")
  expect tab.texts(css(".too-big"))
    == ["Long counter is too big for every slab, whatever the flaws."]

  // Only flaws are in the way of this one.
  enter_piece(tab, 1, "3000", "1500")
  expect tab.is_visible("0 of 9 blocks can take this job") and tab.count(css(".too-big")) == 0
  expect tab.has_text(css("[data-block='322'] .reason"), "Large enough on paper")
}

test "a remnant stands in its slab's place, with its name, size, verdict and price" {
  set_time_limit(2m)
  tab = open_after_adas_cut()
  enter_job(tab, [(900, 500)])
  tab.click("The yard")
  rack = ".rack[data-block='322']"
  expect tab.texts(css("{rack} .name"))
    == ["322-1", "322-2", "322-3R1", "322-4R1", "322-5", "322-6"]
  expect tab.texts(css("{rack} .size")) == ["3097 × 1046 mm", "1058 × 532 mm"]
  expect tab.texts(css("{rack} .verdict")) == List<Text>.filled(6, "Fits the job")

  // Reading a picture also checks that it's to its block's scale, and on sound stone.
  for (nth, figures) in [
    (3, ["3097 × 1046 mm", "3.24 m²", "€1,361"]),
    (4, ["1058 × 532 mm", "0.56 m²", "€236"]),
  ] {
    edges = read_slab(tab, "{rack} li:nth-child({nth})").bounds()
    expect "{edges.width.to_fixed(0)} × {edges.height.to_fixed(0)} mm" == figures[0]
    tab.click("Inspect slab 322-{nth}R1")
    expect tab.texts(css("dialog dd"))
      == [figures[0], figures[1], figures[2], "Side to side", "None"]
    tab.click("Close")
  }
}

test "a whole slab's flaws are still blamed when a remnant of its block fits the job" {
  set_time_limit(2m)
  tab = open_after_adas_cut()
  enter_job(tab, [(3000, 900)])
  tab.click("The yard")
  flawed = "Flaws in the way"
  expect tab.texts(css(".rack[data-block='322'] .verdict"))
    == [flawed, flawed, "Fits the job", "No fit found", flawed, flawed]
}

test "a block that's ruled out doesn't call a slab reserved, free or a neighbor once it's gone" {
  set_time_limit(2m)
  tab = open_page()
  var taken = Ledger()
  holds: List<(Int, List<Int>, Bool)> = [
    (322, [1, 2, 3, 4, 5, 6], true),
    (114, [2, 4, 6], true),
    (218, [1, 2, 3], true),
    (218, [4, 5, 6], false),
    (409, [1, 2, 3, 4, 5, 6], true),
  ]
  for (block, numbers, is_cut) in holds {
    hold = Hold("Ada", numbers.map(number => SlabId { block, number }))
    expect taken.reserve(hold)
    if is_cut { expect taken.mark_as_cut(hold, numbers.map(_ => none)) }
  }

  store_ledger(tab, json.encode(taken).replace(`409,"number":1,"leaves":null`, `409,"number":1`))
  settle()
  expect [322, 114, 218, 409].flat_map(block => tab.texts(css("[data-block='{block}'] .reason")))
    == [
      "Every slab is used up.",
      "No two free slabs are neighbors, as a mirrored pair needs.",
      "Every slab is reserved or used up.",
      "Every slab is used up or held back by a damaged record.",
    ]
  expect tab.count(css("[data-block='322'] .slab-picture")) == 0
  tab.click("The yard")
  expect tab.texts(css("[data-block='114'] .verdict"))[..2] == ["No free neighbor", "Used up"]
  expect tab.texts(css("[data-block='409'] .verdict"))[..2] == ["Its record is damaged", "Used up"]
}

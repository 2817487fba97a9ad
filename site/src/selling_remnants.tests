// Selling the remnants that Ada's kitchen left.
import test_tabs { css }
import ./drawings { box_at, expect_lawful, read_slabs }
import ./pages {
  card, choices, cut_list_column, enter_job, first_card, open_after_adas_cut, settle,
}

with test_tabs

test "the slabs that were cut aren't offered again" {
  set_time_limit(2m)
  tab = open_after_adas_cut()
  expect tab.texts(css(".offer[data-block='322'] :is(.price, .slabs)"))
    == ["€5,069", "Block 322, slabs 1 and 2"]
}

test "a vanity top is offered the smaller remnant first, unless its vein runs crosswise" {
  set_time_limit(2m)
  tab = open_after_adas_cut()
  enter_job(tab, [(900, 500)])
  for order in ["Lowest price", "Best remnant"] {
    tab.click(order)
    expect card(tab, 1) == "322-4R1 at €236"
    expect tab.texts(css("{first_card} :is(.slabs, .leftover)"))
      == ["Block 322, remnant 322-4R1", "Leaves no useful remnant"]
  }

  tab.click("Open Calacatta Oro")
  expect choices(tab)[..2] == ["322-4R1", "322-3R1"]
  expect choices(tab)[2..].sorted() == ["322-1", "322-2", "322-5", "322-6"]
  expect_lawful(read_slabs(tab, "dialog"), 4.0)
  tab.click("Close")

  tab.type("Vein of piece 1", "Crosswise")
  settle()
  expect card(tab, 1) == "322-3R1 at €1,361"
  tab.click("Open Calacatta Oro")
  expect choices(tab).has("322-3R1") and not choices(tab).has("322-4R1")
}

test "the saw's path has to stay on a remnant" {
  set_time_limit(2m)
  tab = open_after_adas_cut()
  enter_job(tab, [(3080, 1030)])
  expect tab.is_visible("1 of 9 blocks can take this job") and card(tab, 1) == "322-3R1 at €1,361"
  expect_lawful(read_slabs(tab, first_card), 4.0)
  enter_job(tab, [(3090, 1030)])
  expect tab.is_visible("0 of 9 blocks can take this job")
}

test "a pair on two remnants keeps to one place in the block, wherever it's dragged" {
  set_time_limit(2m)
  tab = open_after_adas_cut()
  enter_job(tab, [(900, 500)], is_mirrored: true)
  expect card(tab, 1) == "322-3R1 + 322-4R1 at €1,597"
  tab.click("Open Calacatta Oro")
  (marks, start) =
    (css("dialog [data-slab='322-3R1'] .marks"), box_at(tab, "dialog [data-mark=A1] rect"))
  tab.point_at(marks, start.x + 450.0, start.y + 250.0)
  tab.pointer_down()
  var corners = Set<(Int, Int)>()
  for (x, y) in [(100.0, 100.0), (3200.0, 1900.0), (2680.0, 355.0), (100.0, 1900.0)] {
    tab.point_at(marks, x, y)
    (xs, ys) = (cut_list_column(tab, "From left"), cut_list_column(tab, "From top"))
    expect xs[0] + xs[1] == 2256 and ys[0] == ys[1] + 15
    expect_lawful(read_slabs(tab, "dialog"), 4.0)
    corners.add((xs[0], ys[0]))
  }

  expect corners.size == 4
}

test "a pair that two remnants don't both reach takes one of them and a whole neighbor" {
  set_time_limit(2m)
  tab = open_after_adas_cut()
  enter_job(tab, [(1000, 500)], is_mirrored: true)
  expect card(tab, 1) is "322-2 + 322-3R1 at €3,895" | "322-4R1 + 322-5 at €2,771"
  tab.click("Open Calacatta Oro")
  expect choices(tab).sorted()
    == ["322-1 + 322-2", "322-2 + 322-3R1", "322-4R1 + 322-5", "322-5 + 322-6"]
  for choice in choices(tab) {
    tab.click(choice)
    expect_lawful(read_slabs(tab, "dialog"), 4.0)
  }
}

test "remnants come before whole slabs, alone or mixed with them" {
  set_time_limit(2m)
  tab = open_after_adas_cut()
  enter_job(tab, [(2800, 600), (1000, 500)])
  expect card(tab, 1) == "322-3R1 + 322-4R1 at €1,597"
  tab.click("Open Calacatta Oro")
  tab.click("322-6")
  expect tab.texts(css("dialog .slabs")) == ["Block 322, slab 6 · €2,536"]
  tab.click("Close")

  enter_job(tab, [(2000, 1000), (2000, 1000)])
  expect card(tab, 1) == "322-2 + 322-3R1 at €3,895" and card(tab, 2) == "218-3 + 218-4 at €3,057"
  expect tab.texts(css("{first_card} .slabs")) == ["Block 322, slab 2 with remnant 322-3R1"]
}

test "a remnant shows its slab's own veins, and only within its edges" {
  set_time_limit(2m)
  tab = open_after_adas_cut()
  enter_job(tab, [(900, 500)])
  stone = "{first_card} .stone.turned"
  expect ["href", "x", "y"].map(name => tab.attribute(css("{stone} .trim use"), name) else "")
    == ["#marble-322", "24", "16"]
  expect tab.attribute(css("{stone} .trim"), "viewBox") == "2175 91 1058 532"
  trim = box_at(tab, "{stone} .trim")
  expect (trim.x, trim.y, trim.width, trim.height) == (2175.0, 91.0, 1058.0, 532.0)
}

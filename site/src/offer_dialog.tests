import json
import random
import test_tabs { BrowserTab, css }
import ./draft { Draft, Row }
import ./drawings { DrawnSlab, expect_lawful, read_slabs }
import ./examples { Example }
import ./pages { first_card, open_page, reserve_for, settle, show_reserved, start_from }

with test_tabs

test "the block's other slabs that fit can be chosen" {
  tab = open_page()
  tab.click("Open Calacatta Oro")
  tab.click("322-4 + 322-5")
  slabs = read_slabs(tab, "dialog")
  expect slabs.map(slab => slab.label) == ["322-4", "322-5"]
  expect_lawful(slabs, 4.0)
  expect tab.has_text(css("dialog .slabs"), "Block 322, slabs 4 and 5")
}

test "an offer for the job as it was can't be opened" {
  tab = open_page()
  tab.type("Length of piece 1", "2000")
  expect tab.is_disabled("Open Calacatta Oro")
}

test "the remnant in the heading follows a moved piece" {
  tab = open_page()
  tab.click("Open Calacatta Oro")
  before = tab.texts(css("dialog .leftover"))
  expect before == tab.texts(css("{first_card} .leftover"))
  tab.press_in("Move A", "shift+left")
  leftover = read_slabs(tab, "dialog").sum(slab => slab.remnant_area()).to_fixed(2)
  after = tab.texts(css("dialog .leftover"))
  expect after != before
    and after == ["Leaves {leftover} m² in 2 remnants, one enough for an island"]
}

test "the heading gives the price of the slabs that are chosen" {
  set_time_limit(2m)
  tab = open_page()
  tab.click("Open Calacatta Oro")
  tab.click("322-1 + 322-2")
  price = read_slabs(tab, "dialog").sum(slab => (slab.area() * 420.0).round().to_int() else 0)
  expect tab.texts(css("dialog .slabs")) == ["Block 322, slabs 1 and 2 · €{price.with_commas()}"]
}

test "an open layout isn't swapped for one of a job that another tab has typed since" {
  set_time_limit(2m)
  (tab, other) = (open_page(), open_page())
  tab.click("Open Calacatta Oro")
  slabs = read_slabs(tab, "dialog")
  expect tab.count(css("dialog .segmented button")) == 4
  start_from(other, "Bathroom")
  expect tab.value("Name of piece 1") == "Vanity top"
  expect tab.count(css("dialog .segmented button")) == 0 and read_slabs(tab, "dialog") == slabs
}

test "moved pieces are still there after a look at the block's other slabs" {
  set_time_limit(2m)
  tab = open_page()
  tab.click("Open Calacatta Oro")
  tab.press_in("Move A", "shift+left")
  arranged = read_slabs(tab, "dialog")
  tab.click("322-4 + 322-5")
  tab.click("322-3 + 322-4")
  expect read_slabs(tab, "dialog") == arranged
}

// Ways to leave a layout that aren't meant to undo its moves.
type Leaving = choose_others | close | escape | reload | rename_piece | try_another_job

fn leave(tab: BrowserTab, way: Leaving) {
  if way == :choose_others { return }
  if way == :close { tab.click("Close") } else if way != :reload { tab.press("escape") }
  match way {
    :reload => tab.reload()
    :rename_piece => tab.type("Name of piece 2", "Sink run")
    :try_another_job => {
      start_from(tab, "Bathroom")
      tab.click("Undo")
    }
    else => {}
  }

  settle()
  tab.click("Open Calacatta Oro")
}

test "each layout keeps its moves, however it's left, until the pieces are put back" {
  set_time_limit(2m)
  tab = open_page()
  tab.click("Open Calacatta Oro")
  choices = ["322-3 + 322-4", "322-4 + 322-5"]
  var searched = List<List<DrawnSlab>>()
  for choice in choices {
    tab.click(choice)
    searched.push(read_slabs(tab, "dialog"))
  }

  var rng = random.new(5), expected = copy searched, times_moved = 0
  for turn, way in Leaving.all {
    at = turn % 2
    tab.click(choices[at])
    for mark in ["A", "B", "C1"] {
      tab.press_in("Move {mark}", ["shift+left", "shift+right", "up", "down"][rng.below(4)])
    }

    expected[at] = read_slabs(tab, "dialog")
    if expected[at] != searched[at] { times_moved += 1 }
    leave(tab, way)
    for other in [1 - at, at] {
      tab.click(choices[other])
      expect read_slabs(tab, "dialog") == expected[other]
    }
  }

  expect times_moved == Leaving.all.size
  tab.click("Put the pieces back")
  leave(tab, :reload)
  for at, slabs in [expected[0], searched[1]] {
    tab.click(choices[at])
    expect read_slabs(tab, "dialog") == slabs
  }
}

const outgrown = "The job has a piece that this layout leaves out. Close it to see the shortlist."
const shrunk = "This layout has a piece that the job no longer has. Close it to see the shortlist."

fn other_saw(now: Int) -> Text {
  "The saw has changed to {now} mm, and this layout is for 4 mm. Close it to see the shortlist."
}

test "an open layout can't be reserved for another saw, or with a piece that was removed" {
  set_time_limit(2m)
  (tab, other) = (open_page(), open_page())
  tab.click("Open Calacatta Oro")
  for saw in [12, 3] {
    other.type("Saw width", "{saw}")
    settle()
    expect not tab.is_visible("Reserve") and tab.is_visible(other_saw(saw))
  }

  other.type("Saw width", "4")
  settle()
  expect tab.is_visible("Reserve")
  other.click("Remove piece 2")
  settle()
  expect not tab.is_visible("Reserve") and tab.is_visible(shrunk)

  other.click("Undo")
  reserve_for(tab, "Ada")
  expect tab.is_visible("Block 322, slabs 3 and 4: reserved for Ada.")
  other.type("Saw width", "12")
  show_reserved(tab)
  tab.click("Cut ticket for Ada")
  expect tab.has_text(css("dialog .details small"), "for a saw of 4 mm")
}

test "an open layout can't be reserved once another tab has named a piece that it leaves out" {
  set_time_limit(2m)
  (tab, other) = (open_page(), open_page())
  tab.click("Open Calacatta Oro")
  other.click("Add a piece")
  other.type("Name of piece 4", "Breakfast bar")
  settle()
  expect not tab.is_visible("Reserve") and tab.is_visible(outgrown)
  expect tab.count(css("dialog .segmented button")) == 0

  other.click("Remove piece 4")
  reserve_for(tab, "Ada")
  expect tab.is_visible("Block 322, slabs 3 and 4: reserved for Ada.")
}

test "a layout gives one reason, and a piece that has changed or gone comes before the saw" {
  set_time_limit(2m)
  (tab, other) = (open_page(), open_page())
  tab.click("Open Calacatta Oro")
  other.type("Saw width", "12")
  other.type("Length of piece 2", "1900")
  settle()
  expect tab.texts(css("dialog .problem")) == [outgrown]
  other.click("Remove piece 2")
  settle()
  expect tab.texts(css("dialog .problem")) == [shrunk]
}

test "an open layout can be reserved just when it has the pieces and the saw that are now on the form" {
  set_time_limit(2m)
  tab = open_page()
  tab.click("Open Calacatta Oro")
  (top, counter) = (Example.kitchen.rows()[0], Example.kitchen.rows()[1])
  in_layout = Example.kitchen.rows() + [Row { id: 0, name: " " }]
  left_out = [
    Row { id: 0, name: "Shelf" },
    Row { id: 0, width: "400" },
    Row { ..counter, name: "Shelf" },
    Row { ..counter, length: "1900" },
    Row { ..top, is_mirrored: true },
    top,  // The layout has only one of these.
  ]

  var rng = random.new(3), seen = Set<List<Text>>()
  for _ in 0..60 {
    var rows = in_layout.filter(row => row == top or rng.chance(0.8))
    kept = rows.count(row => not row.is_blank())
    added: Row? = if rng.chance(0.5) { left_out[rng.below(left_out.size)] } else { none }
    if added is some(row) { rows.push(row) }
    rng.shuffle(edit rows)
    var draft = Draft { kerf: if rng.chance(0.6) { 4 } else if rng.chance(0.5) { 3 } else { 5 } }
    draft.replace_rows(rows)
    tab.store(:unsent, "job", json.encode(draft))

    // Where several are true, it gives one.
    var reasons = List<Text>()
    if added is not none { reasons.push(outgrown) }
    if kept < 3 { reasons.push(shrunk) }
    if draft.kerf != 4 { reasons.push(other_saw(draft.kerf)) }
    given = tab.texts(css("dialog .problem"))
    expect given.size == min(1, reasons.size) and given.all(it => reasons.has(it))
    expect tab.is_visible("Reserve") == reasons.is_empty()
    seen.add(given)
  }

  expect seen.size == 5
}

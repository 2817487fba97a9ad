import json
import random
import test_tabs { BrowserTab, css }
import ./draft { Draft, Row }
import ./drawings { DrawnSlab, cut_marked, expect_lawful, numbers_at, read_slabs }
import ./examples { Example }
import ./pages {
  enter_piece, first_card, open_page, reserve_for, settle, show_reserved, start_from,
}

with test_tabs

test "the cut list gives each piece where it's drawn" {
  tab = open_page()
  tab.click("Open Calacatta Oro")
  slabs = read_slabs(tab, "dialog")
  expect slabs == read_slabs(tab, first_card)
  pieces = [
    ("A", "Island top", "2100 × 950"),
    ("B", "Counter", "1800 × 620"),
    ("C1", "Backsplash", "1200 × 600"),
    ("C2", "Backsplash", "1200 × 600"),
  ]
  var expected = List<Text>()
  for (mark, name, size) in pieces {
    slab = slabs.first_where(it => it.cuts.has(mark)) else panic("{mark} isn't drawn")
    (left, top) = slab.offset_of(cut_marked(slabs, mark))
    expected.extend([mark, name, size, "Lengthwise", slab.label, "{left}", "{top}"])
    expected.extend(size.split_text(" × ").list().map(side => "{side}"))
  }

  expected.extend([
    "322-3R1", "Remnant", "3097 × 1046", "Lengthwise", "322-3", "46", "52", "3097", "1046",
  ])
  expected.extend([
    "322-4R1", "Remnant", "1058 × 532", "Lengthwise", "322-4", "27", "63", "1058", "532",
  ])
  expect tab.texts(css("dialog tbody td")) == expected
}

test "the cut list names the saw that its layout has room for, and so does its ticket" {
  set_time_limit(2m)
  saw = each(1, 11)
  note = "In millimeters, from the slab's outermost points, for a saw of {saw} mm."
  tab = open_page()
  tab.type("Saw width", "{saw}")
  settle()
  tab.click("Open Calacatta Oro")
  expect tab.texts(css("dialog .details small")) == [note]
  expect_lawful(read_slabs(tab, "dialog"), F64(saw))
  reserve_for(tab, "Ada")

  // The next job's saw has no bearing on a ticket.
  tab.type("Saw width", "7")
  show_reserved(tab)
  tab.click("Cut ticket for Ada")
  expect tab.texts(css("dialog .details small")) == [note]
}

test "the cut list gives a piece's size and vein as they were typed, however it lies" {
  set_time_limit(2m)
  vein = each("Crosswise", "Either way")
  tab = open_page()
  start_from(tab, "An empty job")
  tab.type("Vein of piece 1", vein)
  enter_piece(tab, 1, "400", "900")
  tab.click("Open Rosa Portogallo")
  slabs = read_slabs(tab, "dialog")
  cut = cut_marked(slabs, "A")
  (left, top) = slabs[0].offset_of(cut)
  lying = [cut.width, cut.height].map(side => side.to_fixed(0))
  expect tab.count(css("dialog tbody tr")) == 2
  expect tab.texts(css("dialog tbody tr:first-of-type td"))
    == ["A", "Piece A", "400 × 900", vein, slabs[0].label, "{left}", "{top}", lying[0], lying[1]]
}

test "each finished piece shows the stone that it's cut from, and a pair's halves face each other" {
  set_time_limit(2m)
  tab = open_page()
  tab.click("Open Calacatta Oro")
  first_half = cut_marked(read_slabs(tab, "dialog"), "C1")
  for half in [1, 2] {
    cutout = "dialog li:nth-child(3) .cutout:nth-child({half})"
    expect tab.attribute(css(cutout), "viewBox")
      == "{first_half.x.to_fixed(0)} {first_half.y.to_fixed(0)} 1200 600"
    expect tab.count(css("{cutout}.turned")) == half - 1
    expect tab.attribute(css("{cutout} use"), "href") == "#marble-322"
  }
}

test "the block's other slabs that fit can be chosen" {
  tab = open_page()
  tab.click("Open Calacatta Oro")
  tab.click("322-4 + 322-5")
  slabs = read_slabs(tab, "dialog")
  expect slabs.map(slab => slab.label) == ["322-4", "322-5"]
  expect_lawful(slabs, 4.0)
  expect tab.has_text(css("dialog .slabs"), "Block 322, slabs 4 and 5")
}

test "an offer for the job as it was can't be opened" {
  tab = open_page()
  tab.type("Length of piece 1", "2000")
  expect tab.is_disabled("Open Calacatta Oro")
}

test "the remnant in the heading follows a moved piece" {
  tab = open_page()
  tab.click("Open Calacatta Oro")
  before = tab.texts(css("dialog .leftover"))
  expect before == tab.texts(css("{first_card} .leftover"))
  tab.press_in("Move A", "shift+left")
  leftover = read_slabs(tab, "dialog").sum(slab => slab.remnant_area()).to_fixed(2)
  after = tab.texts(css("dialog .leftover"))
  expect after != before
    and after == ["Leaves {leftover} m² in 2 remnants, one enough for an island"]
}

test "each finished piece has its letter and name, and the stone of the slab that it's drawn on" {
  tab = open_page()
  tab.click("Open Calacatta Oro")
  slabs = read_slabs(tab, "dialog")
  expect tab.texts(css("dialog .details li")) == ["A Island top", "B Counter", "C Backsplash"]
  for (mark, piece, half) in [("A", 1, 1), ("B", 2, 1), ("C1", 3, 1), ("C2", 3, 2)] {
    slab = slabs.first_where(it => it.cuts.has(mark)) else panic("{mark} isn't drawn")
    cutout = "dialog li:nth-child({piece}) .cutout:nth-child({half})"
    expect tab.attribute(css("{cutout} g"), "clip-path") == "url(#edge-{slab.label})"
    is_turned = tab.count(css("{cutout}.turned")) == 1
    expect is_turned == (slab.number() % 2 == 0)
    cut = cut_marked(slabs, mark)
    left = if is_turned { slab.width - cut.x - cut.width } else { cut.x }
    expect numbers_at(tab, cutout, "viewBox") == [left, cut.y, cut.width, cut.height]
  }
}

test "the heading gives the price of the slabs that are chosen" {
  set_time_limit(2m)
  tab = open_page()
  tab.click("Open Calacatta Oro")
  tab.click("322-1 + 322-2")
  price = read_slabs(tab, "dialog").sum(slab => (slab.area() * 420.0).round().to_int() else 0)
  expect tab.texts(css("dialog .slabs")) == ["Block 322, slabs 1 and 2 · €{price.with_commas()}"]
}

test "an open layout isn't swapped for one of a job that another tab has typed since" {
  set_time_limit(2m)
  (tab, other) = (open_page(), open_page())
  tab.click("Open Calacatta Oro")
  slabs = read_slabs(tab, "dialog")
  expect tab.count(css("dialog .segmented button")) == 4
  start_from(other, "Bathroom")
  expect tab.value("Name of piece 1") == "Vanity top"
  expect tab.count(css("dialog .segmented button")) == 0 and read_slabs(tab, "dialog") == slabs
}

test "moved pieces are still there after a look at the block's other slabs" {
  set_time_limit(2m)
  tab = open_page()
  tab.click("Open Calacatta Oro")
  tab.press_in("Move A", "shift+left")
  arranged = read_slabs(tab, "dialog")
  tab.click("322-4 + 322-5")
  tab.click("322-3 + 322-4")
  expect read_slabs(tab, "dialog") == arranged
}

// Ways to leave a layout that aren't meant to undo its moves.
type Leaving = choose_others | close | escape | reload | rename_piece | try_another_job

fn leave(tab: BrowserTab, way: Leaving) {
  if way == :choose_others { return }
  if way == :close { tab.click("Close") } else if way != :reload { tab.press("escape") }
  match way {
    :reload => tab.reload()
    :rename_piece => tab.type("Name of piece 2", "Sink run")
    :try_another_job => {
      start_from(tab, "Bathroom")
      tab.click("Undo")
    }
    else => {}
  }

  settle()
  tab.click("Open Calacatta Oro")
}

test "each layout keeps its moves, however it's left, until the pieces are put back" {
  set_time_limit(2m)
  tab = open_page()
  tab.click("Open Calacatta Oro")
  choices = ["322-3 + 322-4", "322-4 + 322-5"]
  var searched = List<List<DrawnSlab>>()
  for choice in choices {
    tab.click(choice)
    searched.push(read_slabs(tab, "dialog"))
  }

  var rng = random.new(5), expected = copy searched, times_moved = 0
  for turn, way in Leaving.all {
    at = turn % 2
    tab.click(choices[at])
    for mark in ["A", "B", "C1"] {
      tab.press_in("Move {mark}", ["shift+left", "shift+right", "up", "down"][rng.below(4)])
    }

    expected[at] = read_slabs(tab, "dialog")
    if expected[at] != searched[at] { times_moved += 1 }
    leave(tab, way)
    for other in [1 - at, at] {
      tab.click(choices[other])
      expect read_slabs(tab, "dialog") == expected[other]
    }
  }

  expect times_moved == Leaving.all.size
  tab.click("Put the pieces back")
  leave(tab, :reload)
  for at, slabs in [expected[0], searched[1]] {
    tab.click(choices[at])
    expect read_slabs(tab, "dialog") == slabs
  }
}

test "the cut list says which way round a piece lies, when its vein may run either way" {
  set_time_limit(2m)
  tab = open_page()
  start_from(tab, "An empty job")
  tab.type("Vein of piece 1", "Either way")
  enter_piece(tab, 1, "900", "880")
  tab.click("Open Calacatta Oro")
  cut = cut_marked(read_slabs(tab, "dialog"), "A")
  expect tab.texts(css("dialog thead th"))[7..] == ["Across", "Down"]
  expect tab.texts(css("dialog tbody tr:first-of-type td"))[7..]
    == [cut.width.to_fixed(0), cut.height.to_fixed(0)]
}

test "the cut list alone is enough to mark out every piece and remnant as it's drawn" {
  set_time_limit(2m)
  tab = open_page()
  start_from(tab, each("Bathroom", "Book-matched lobby wall"))
  for nth in 1..=min(3, tab.count(css(".offer"))) {
    tab.click(css(".offer:nth-child({nth}) button"))
    slabs = read_slabs(tab, "dialog")
    headings = tab.texts(css("dialog thead th"))
    lines = tab.texts(css("dialog tbody td")).chunks(headings.size).list()
    expect lines.size == slabs.sum(slab => slab.cuts.size + Int(slab.remnant is not none))
    for line in lines {
      read = ["Mark", "Slab", "From left", "From top", "Across", "Down"].map(
        heading => line[headings.find(heading) else panic("no column is headed {heading}")]
      )
      slab = slabs.first_where(it => it.label == read[1]) else panic("{read[1]} isn't drawn")
      cut = if read[0] == "{slab.label}R1" {
        slab.remnant else panic("{read[0]} isn't drawn")
      } else {
        cut_marked([slab], read[0])
      }

      (left, top) = slab.offset_of(cut)
      expect read[2..] == ["{left}", "{top}", cut.width.to_fixed(0), cut.height.to_fixed(0)]
    }

    tab.click("Close")
  }
}

const outgrown = "The job has a piece that this layout leaves out. Close it to see the shortlist."
const shrunk = "This layout has a piece that the job no longer has. Close it to see the shortlist."

fn other_saw(now: Int) -> Text {
  "The saw has changed to {now} mm, and this layout is for 4 mm. Close it to see the shortlist."
}

test "an open layout can't be reserved for another saw, or with a piece that was removed" {
  set_time_limit(2m)
  (tab, other) = (open_page(), open_page())
  tab.click("Open Calacatta Oro")
  for saw in [12, 3] {
    other.type("Saw width", "{saw}")
    settle()
    expect not tab.is_visible("Reserve") and tab.is_visible(other_saw(saw))
  }

  other.type("Saw width", "4")
  settle()
  expect tab.is_visible("Reserve")
  other.click("Remove piece 2")
  settle()
  expect not tab.is_visible("Reserve") and tab.is_visible(shrunk)

  other.click("Undo")
  reserve_for(tab, "Ada")
  expect tab.is_visible("Block 322, slabs 3 and 4: reserved for Ada.")
  other.type("Saw width", "12")
  show_reserved(tab)
  tab.click("Cut ticket for Ada")
  expect tab.has_text(css("dialog .details small"), "for a saw of 4 mm")
}

test "an open layout can't be reserved once another tab has named a piece that it leaves out" {
  set_time_limit(2m)
  (tab, other) = (open_page(), open_page())
  tab.click("Open Calacatta Oro")
  other.click("Add a piece")
  other.type("Name of piece 4", "Breakfast bar")
  settle()
  expect not tab.is_visible("Reserve") and tab.is_visible(outgrown)
  expect tab.count(css("dialog .segmented button")) == 0

  other.click("Remove piece 4")
  reserve_for(tab, "Ada")
  expect tab.is_visible("Block 322, slabs 3 and 4: reserved for Ada.")
}

test "an open layout can be reserved just when it has the pieces and the saw that are now on the form" {
  set_time_limit(2m)
  tab = open_page()
  tab.click("Open Calacatta Oro")
  (top, counter) = (Example.kitchen.rows()[0], Example.kitchen.rows()[1])
  in_layout = Example.kitchen.rows() + [Row { id: 0, name: " " }]
  left_out = [
    Row { id: 0, name: "Shelf" },
    Row { id: 0, width: "400" },
    Row { ..counter, name: "Shelf" },
    Row { ..counter, length: "1900" },
    Row { ..top, is_mirrored: true },
    top,  // The layout has only one of these.
  ]

  var rng = random.new(3), seen = Set<List<Text>>()
  for _ in 0..60 {
    var rows = in_layout.filter(row => row == top or rng.chance(0.8))
    kept = rows.count(row => not row.is_blank())
    added: Row? = if rng.chance(0.5) { left_out[rng.below(left_out.size)] } else { none }
    if added is some(row) { rows.push(row) }
    rng.shuffle(edit rows)
    var draft = Draft { kerf: if rng.chance(0.6) { 4 } else if rng.chance(0.5) { 3 } else { 5 } }
    draft.replace_rows(rows)
    tab.store(:unsent, "job", json.encode(draft))

    // Where several are true, it gives one.
    var reasons = List<Text>()
    if added is not none { reasons.push(outgrown) }
    if kept < 3 { reasons.push(shrunk) }
    if draft.kerf != 4 { reasons.push(other_saw(draft.kerf)) }
    given = tab.texts(css("dialog .problem"))
    expect given.size == min(1, reasons.size) and given.all(it => reasons.has(it))
    expect tab.is_visible("Reserve") == reasons.is_empty()
    seen.add(given)
  }

  expect seen.size == 5
}

test "a single piece is shown with its length across, however it lies" {
  set_time_limit(2m)
  (stone, length, width, vein, stands) = each(
    ("Rosa Portogallo", 1200, 100, "Lengthwise", true),
    ("Rosa Portogallo", 600, 600, "Lengthwise", true),
    ("Rosa Portogallo", 1200, 100, "Crosswise", false),
    ("Calacatta Oro", 400, 900, "Crosswise", true),
    ("Calacatta Oro", 400, 2400, "Either way", true),
  )
  tab = open_page()
  start_from(tab, "An empty job")
  tab.type("Vein of piece 1", vein)
  enter_piece(tab, 1, "{length}", "{width}")
  tab.click("Open {stone}")
  slab = read_slabs(tab, "dialog")[0]
  cut = cut_marked([slab], "A")
  expect (cut.width, cut.height)
    == if stands { (F64(width), F64(length)) } else { (F64(length), F64(width)) }

  // It's still the stone that's under the cut.
  left = if slab.number() % 2 == 0 { slab.width - cut.x - cut.width } else { cut.x }
  (x, y) = if stands { (-cut.y - cut.height, left) } else { (left, cut.y) }
  expect numbers_at(tab, "dialog .cutout", "viewBox") == [x, y, F64(length), F64(width)]
  expect tab.count(css("dialog .cutout [transform='rotate(90)'] use")) == Int(stands)
  shown = tab.bounding_box(css("dialog .cutout"))
  expect (shown.width / F64(length) * F64(width) - shown.height).abs() < 1.0
  expect 0.08 < shown.width / F64(length) < 0.2
}

test "a mirrored pair that stands on its slabs stays joined at its long sides" {
  set_time_limit(2m)
  tab = open_page()
  start_from(tab, "An empty job")
  tab.click(css(".mirror input"))
  enter_piece(tab, 1, "1200", "100")
  tab.click("Open Rosa Portogallo")
  for half in [1, 2] {
    expect numbers_at(tab, "dialog .cutout:nth-child({half})", "viewBox")[2..] == [100.0, 1200.0]
  }
}

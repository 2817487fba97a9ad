import test_tabs { BrowserTab, css }
import ./drawings { cut_marked, expect_lawful, read_slabs }
import ./pages {
  card, cut_list_column, enter_job, enter_piece, first_card, open_after_adas_cut, open_page,
  reserve_for, settle, show_reserved, start_from,
}

with test_tabs

test "the cut list gives each piece where it's drawn" {
  tab = open_page()
  tab.click("Open Calacatta Oro")
  slabs = read_slabs(tab, "dialog")
  expect slabs == read_slabs(tab, first_card)
  pieces = [
    ("A", "Island top", "2100 × 950"),
    ("B", "Counter", "1800 × 620"),
    ("C1", "Backsplash", "1200 × 600"),
    ("C2", "Backsplash", "1200 × 600"),
  ]
  var expected = List<Text>()
  for (mark, name, size) in pieces {
    slab = slabs.first_where(it => it.cuts.has(mark)) else panic("{mark} isn't drawn")
    (left, top) = slab.offset_of(cut_marked(slabs, mark))
    expected.extend([mark, name, size, "Lengthwise", slab.label, "{left}", "{top}"])
    expected.extend(size.split_text(" × ").list().map(side => "{side}"))
  }

  expected.extend([
    "322-3R1", "Remnant", "3097 × 1046", "Lengthwise", "322-3", "46", "52", "3097", "1046",
  ])
  expected.extend([
    "322-4R1", "Remnant", "1058 × 532", "Lengthwise", "322-4", "27", "63", "1058", "532",
  ])
  expect tab.texts(css("dialog tbody td")) == expected
}

test "the cut list gives a piece's size and vein as they were typed, however it lies" {
  set_time_limit(2m)
  vein = each("Crosswise", "Either way")
  tab = open_page()
  start_from(tab, "An empty job")
  tab.type("Vein of piece 1", vein)
  enter_piece(tab, 1, "400", "900")
  tab.click("Open Rosa Portogallo")
  slabs = read_slabs(tab, "dialog")
  cut = cut_marked(slabs, "A")
  (left, top) = slabs[0].offset_of(cut)
  lying = [cut.width, cut.height].map(side => side.to_fixed(0))
  expect tab.count(css("dialog tbody tr")) == 2
  expect tab.texts(css("dialog tbody tr:first-of-type td"))
    == ["A", "Piece A", "400 × 900", vein, slabs[0].label, "{left}", "{top}", lying[0], lying[1]]
}

test "the cut list says which way round a piece lies, when its vein may run either way" {
  set_time_limit(2m)
  tab = open_page()
  start_from(tab, "An empty job")
  tab.type("Vein of piece 1", "Either way")
  enter_piece(tab, 1, "900", "880")
  tab.click("Open Calacatta Oro")
  cut = cut_marked(read_slabs(tab, "dialog"), "A")
  expect tab.texts(css("dialog thead th"))[7..] == ["Across", "Down"]
  expect tab.texts(css("dialog tbody tr:first-of-type td"))[7..]
    == [cut.width.to_fixed(0), cut.height.to_fixed(0)]
}

test "the cut list alone is enough to mark out every piece and remnant as it's drawn" {
  set_time_limit(2m)
  tab = open_page()
  start_from(tab, each("Bathroom", "Book-matched lobby wall"))
  for nth in 1..=min(3, tab.count(css(".offer"))) {
    tab.click(css(".offer:nth-child({nth}) button"))
    slabs = read_slabs(tab, "dialog")
    headings = tab.texts(css("dialog thead th"))
    lines = tab.texts(css("dialog tbody td")).chunks(headings.size).list()
    expect lines.size == slabs.sum(slab => slab.cuts.size + Int(slab.remnant is not none))
    for line in lines {
      read = ["Mark", "Slab", "From left", "From top", "Across", "Down"].map(
        heading => line[headings.find(heading) else panic("no column is headed {heading}")]
      )
      slab = slabs.first_where(it => it.label == read[1]) else panic("{read[1]} isn't drawn")
      cut = if read[0] == "{slab.label}R1" {
        slab.remnant else panic("{read[0]} isn't drawn")
      } else {
        cut_marked([slab], read[0])
      }

      (left, top) = slab.offset_of(cut)
      expect read[2..] == ["{left}", "{top}", cut.width.to_fixed(0), cut.height.to_fixed(0)]
    }

    tab.click("Close")
  }
}

const note = "dialog .details small"
const from_slabs = "In millimeters, from the slab's outermost points"

const from_remnants =
  "In millimeters, from a remnant's own edges or a whole slab's outermost points"

test "the cut list names the saw that its layout has room for, and so does its ticket" {
  set_time_limit(2m)
  saw = each(1, 11)
  expected = "{from_slabs}, for a saw of {saw} mm."
  tab = open_page()
  tab.type("Saw width", "{saw}")
  settle()
  tab.click("Open Calacatta Oro")
  expect tab.texts(css(note)) == [expected]
  expect_lawful(read_slabs(tab, "dialog"), F64(saw))
  reserve_for(tab, "Ada")

  // The next job's saw has no bearing on a ticket.
  tab.type("Saw width", "7")
  show_reserved(tab)
  tab.click("Cut ticket for Ada")
  expect tab.texts(css(note)) == [expected]
}

test "a cut list on remnants says that it measures from their edges, on screen and on paper" {
  set_time_limit(2m)
  tab = open_after_adas_cut()
  enter_job(tab, [(900, 500)], is_mirrored: true)
  expect card(tab, 1) == "322-3R1 + 322-4R1 at €1,597"
  tab.click("Open Calacatta Oro")
  expect (cut_list_column(tab, "From left")[1], cut_list_column(tab, "From top")[1]) == (64, 5)
  expect tab.texts(css(note)) == ["{from_remnants}, for a saw of 4 mm."]
  reserve_for(tab, "Ben")
  show_reserved(tab)
  for (customer, start) in [("Ada", from_slabs), ("Ben", from_remnants)] {
    tab.click("Cut ticket for {customer}")
    for is_printing in [true, false] {
      tab.set_printing(is_printing)
      expect tab.texts(css(note)) == ["{start}, for a saw of 4 mm."]
    }

    tab.click("Close")
  }
}

test "a cut list speaks of remnants just when any of its stone is one, and gives its own saw" {
  set_time_limit(2m)
  tab = open_after_adas_cut()
  enter_job(tab, [(1000, 500)], is_mirrored: true)
  tab.type("Saw width", "2")
  settle()
  tab.click("Open Calacatta Oro")
  for choice in ["322-2 + 322-3R1", "322-4R1 + 322-5"] {
    tab.click(choice)
    expect tab.texts(css(note)) == ["{from_remnants}, for a saw of 2 mm."]
  }

  tab.click("322-1 + 322-2")
  expect tab.texts(css(note)) == ["{from_slabs}, for a saw of 2 mm."]
}

fn expect_first_line_in_view(tab: BrowserTab) {
  cells = css("dialog tbody tr:first-of-type td")
  expect tab.texts(cells)
    == ["A", "Island top", "2100 × 950", "Lengthwise", "322-4", "1089", "152", "2100", "950"]
  frame = tab.bounding_box(css("dialog"))
  for cell in tab.bounding_boxes(cells) {
    expect frame.x <= cell.x and cell.x + cell.width <= frame.x + frame.width
  }

  expect not tab.overflows_horizontally(css("dialog, dialog [aria-label='Cut list']"))
}

test "a piece's figures are all in view on a tablet and a phone, in a layout and on its ticket" {
  set_time_limit(2m)
  tab = open_page()
  tab.resize(each(820, 390), 1100)
  tab.click("Open Calacatta Oro")
  expect_first_line_in_view(tab)
  reserve_for(tab, "Ada")
  show_reserved(tab)
  tab.click("Cut ticket for Ada")
  expect_first_line_in_view(tab)
}

test "a remnant's cut list measures from its edges, and its longer names are all in view" {
  set_time_limit(2m)
  tab = open_after_adas_cut()
  enter_job(tab, [(1500, 1030)])
  tab.click("Open Calacatta Oro")
  expect tab.texts(css("dialog tbody td")) == [
    "A", "Piece A", "1500 × 1030", "Lengthwise", "322-3R1", "5", "5", "1500", "1030",
    "322-3R2", "Remnant", "1583 × 1036", "Lengthwise", "322-3R1", "1509", "5", "1583", "1036",
  ]
  for width in [390, 769, 820] {
    tab.resize(width, 1100)
    expect not tab.overflows_horizontally(css("dialog, dialog [aria-label='Cut list']"))
  }
}

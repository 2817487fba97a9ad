import test_tabs { BrowserTab, css }
import ./drawings { DrawnSlab, cut_marked, expect_lawful, read_slabs }
import ./examples { Example }
import ./pages { enter_piece, open_page, settle, start_from }

with test_tabs

fn read_offers(tab: BrowserTab) -> List<List<DrawnSlab>> {
  List.filled_by(
    tab.count(css(".offer")),
    index => read_slabs(tab, ".offer:nth-child({index + 1})"),
  )
}

test "every drawing for every example keeps the rules, and has every piece" {
  set_time_limit(2m)
  example =
    each(Example.kitchen, Example.waterfall, Example.bathroom, Example.lobby, Example.table_top)
  tab = open_page()
  start_from(tab, example.label)
  tab.type("Saw width", "11")
  settle()
  offers = read_offers(tab)
  expect offers.size >= 2
  for slabs in offers {
    expect_lawful(slabs, 11.0)
    expect slabs.sum(slab => slab.cuts.size)
      == example.rows().sum(row => if row.is_mirrored { 2 } else { 1 })
  }
}

test "a piece is drawn at its size, and turns with the vein" {
  tab = open_page()
  start_from(tab, "An empty job")
  enter_piece(tab, 1, "900", "400")
  is_crosswise = each(false, true)
  if is_crosswise { tab.type("Vein of piece 1", "Crosswise") }
  settle()
  offers = read_offers(tab)
  expect offers.size == 9
  for slabs in offers {
    // Only block 240 has an upright vein.
    stands = slabs[0].label.starts_with("240") != is_crosswise
    cut = cut_marked(slabs, "A")
    expect (cut.width, cut.height) == if stands { (400.0, 900.0) } else { (900.0, 400.0) }
  }
}

test "the first card's words agree with its drawing" {
  tab = open_page()
  slabs = read_slabs(tab, ".offer:first-child")
  expect slabs.map(slab => slab.label) == ["322-3", "322-4"]
  price = slabs.sum(slab => (slab.area() * 420.0).round().to_int() else 0)
  leftover = slabs.sum(slab => slab.remnant_area()).to_fixed(2)
  expect tab.texts(css(".offer:first-child .summary > :not(button)")) == [
    "Calacatta Oro",
    "€{price.with_commas()}",
    "Block 322, slabs 3 and 4",
    "Leaves {leftover} m², enough for an island",
  ]
  expect tab.texts(css(".offer:first-child .remnant"))
    == slabs.map(slab => "{slab.remnant_area().to_fixed(2)} m²")
  expect tab.is_visible("{tab.count(css(".offer"))} of 9 blocks can take this job")
}

test "the list is in order of slabs and then remnant, or else of price" {
  tab = open_page()
  ranks = read_offers(tab).map(
    slabs => (
      slabs.size,
      -(slabs.sum(slab => slab.remnant_area()) * 1e6).to_int_clamped(0, 1 << 40),
    )
  )
  expect ranks.size > 3 and ranks == ranks.sorted()
  tab.click("Lowest price")
  prices =
    tab.texts(css(".price")).filter_map(text => text.replace("€", "").replace(",", "").to_int())
  expect prices.size == ranks.size and prices == prices.sorted()
}

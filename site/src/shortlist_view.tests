import random
import test_tabs { BrowserTab, css }
import ./drawings { DrawnSlab, cut_marked, expect_lawful, read_slabs }
import ./examples { Example }
import ./job { Job }
import ./offer { Offer }
import ./pages { enter_piece, first_card, open_page, settle, start_from }
import ./samples { job_of, pair, single }
import ./search { Survey, search_block }
import ./stock

with test_tabs

fn read_offers(tab: BrowserTab) -> List<List<DrawnSlab>> {
  List.filled_by(
    tab.count(css(".offer")),
    index => read_slabs(tab, ".offer:nth-child({index + 1})"),
  )
}

test "every drawing for every example keeps the rules, and has every piece" {
  set_time_limit(2m)
  example =
    each(Example.kitchen, Example.waterfall, Example.bathroom, Example.lobby, Example.table_top)
  tab = open_page()
  start_from(tab, example.label)
  tab.type("Saw width", "11")
  settle()
  offers = read_offers(tab)
  expect offers.size >= 2
  for slabs in offers {
    expect_lawful(slabs, 11.0)
    expect slabs.sum(slab => slab.cuts.size)
      == example.rows().sum(row => if row.is_mirrored { 2 } else { 1 })
  }
}

test "a piece is drawn at its size, and turns with the vein" {
  set_time_limit(2m)
  tab = open_page()
  start_from(tab, "An empty job")
  enter_piece(tab, 1, "900", "400")
  is_crosswise = each(false, true)
  if is_crosswise { tab.type("Vein of piece 1", "Crosswise") }
  settle()
  offers = read_offers(tab)
  expect offers.size == 9
  for slabs in offers {
    // Only block 240 has an upright vein.
    stands = slabs[0].label.starts_with("240") != is_crosswise
    cut = cut_marked(slabs, "A")
    expect (cut.width, cut.height) == if stands { (400.0, 900.0) } else { (900.0, 400.0) }
  }
}

test "the first card's words agree with its drawing" {
  tab = open_page()
  slabs = read_slabs(tab, first_card)
  expect slabs.map(slab => slab.label) == ["322-3", "322-4"]
  price = slabs.sum(slab => (slab.area() * 420.0).round().to_int() else 0)
  leftover = slabs.sum(slab => slab.remnant_area()).to_fixed(2)
  expect tab.texts(css("{first_card} .summary > :not(button)")) == [
    "Calacatta Oro",
    "€{price.with_commas()}",
    "Block 322, slabs 3 and 4",
    "Leaves {leftover} m² in 2 remnants, one enough for an island",
  ]
  expect tab.texts(css("{first_card} .remnant"))
    == slabs.map(slab => "{slab.remnant_area().to_fixed(2)} m²")
  expect tab.is_visible("{tab.count(css(".offer"))} of 9 blocks can take this job")
}

test "the list is in order of slabs and then remnant, or else of price" {
  tab = open_page()
  ranks = read_offers(tab).map(
    slabs => (
      slabs.size,
      -(slabs.sum(slab => slab.remnant_area()) * 1e6).to_int_clamped(0, 1 << 40),
    )
  )
  expect ranks.size > 3 and ranks == ranks.sorted()
  tab.click("Lowest price")
  prices =
    tab.texts(css(".price")).filter_map(text => text.replace("€", "").replace(",", "").to_int())
  expect prices.size == ranks.size and prices == prices.sorted()
}

// What the search finds in each block that can take the job, before any ranking.
fn offers_by_block(job: Job) -> List<List<Offer>> {
  stock.blocks()
    .map(block => search_block(job, block.slabs.map(Survey.of), stock.opening_ledger()).offers)
    .filter(offers => not offers.is_empty())
}

fn captions_of(offers: [Offer]) -> List<Text> {
  offers.flat_map(offer => offer.plan.slabs.map(slab => slab.id.label()))
}

test "each block is shown by its best remnant, or under Lowest price by its cheapest offer" {
  set_time_limit(2m)
  (example, job) = each(
    (Example.kitchen, job_of([single(2100, 950), single(1800, 620), pair(1200, 600)])),
    (Example.table_top, job_of([single(2400, 1100)])),
    (Example.waterfall, job_of([single(2400, 900), pair(900, 880)])),
  )
  blocks = offers_by_block(job)
  roomiest = blocks.filter_map(offers => offers.max_by(offer => offer.remnant_area()))
  cheapest =
    blocks.filter_map(offers => offers.min_by(offer => (offer.price(), -offer.remnant_area())))

  // The two orders have to disagree about some block, or one could stand in for the other.
  expect cheapest.any(offer => not roomiest.has(offer))

  tab = open_page()
  start_from(tab, example.label)
  by_remnant = roomiest.sorted_by(offer => (offer.plan.slabs.size, -offer.remnant_area()))
  expect tab.texts(css(".offer figcaption")) == captions_of(by_remnant)
  tab.click("Lowest price")
  by_price = cheapest.sorted_by(offer => offer.price())
  expect tab.texts(css(".offer figcaption")) == captions_of(by_price)
  expect tab.texts(css(".price")) == by_price.map(offer => "€{offer.price().with_commas()}")

  // A card opens the offer that it shows.
  tab.click(css("{first_card} button"))
  expect tab.texts(css("dialog figcaption")) == captions_of(by_price[..1])
}

fn words_on(tab: BrowserTab, card: Str) -> List<Text> {
  tab.texts(css("{card} :is(.slabs, .leftover, .moved)"))
}

test "a card follows a piece that was moved, until the pieces are put back" {
  set_time_limit(2m)
  tab = open_page()
  start_from(tab, "An empty job")
  enter_piece(tab, 1, "900", "600")
  as_searched: List<Text> = ["Block 305, slab 6", "Leaves 3.35 m², enough for an island"]
  expect words_on(tab, first_card) == as_searched
  tab.click("Open Calacatta Viola")
  for _ in 0..10 { tab.press_in("Move A", "shift+right") }
  tab.click("Close")
  for _ in 0..2 {
    expect words_on(tab, first_card)
      == ["Block 305, slab 6", "Leaves 1.81 m², enough for a countertop", "Moved by hand"]
    slabs = read_slabs(tab, first_card)
    expect slabs[0].offset_of(cut_marked(slabs, "A")).0 == 1035
    tab.reload()
    settle()
  }

  tab.click("Open Calacatta Viola")
  tab.click("Put the pieces back")
  tab.click("Close")
  expect words_on(tab, first_card) == as_searched
}

test "whatever was moved, each card shows the layout that it opens, and keeps its slabs and place" {
  set_time_limit(3m)
  tab = open_page()
  var rng = random.new(2), times_moved = 0

  // Each of these changes which layouts the cards show, or whether earlier moves still suit them.
  for (order, saw) in [("Best remnant", 4), ("Lowest price", 4), ("Lowest price", 12)] {
    tab.click(order)
    tab.type("Saw width", "{saw}")
    settle()
    captions = tab.texts(css(".offer figcaption"))
    for nth in [1, 3, 4] {
      card = ".offer:nth-child({nth})"
      tab.click(css("{card} button"))
      if rng.chance(0.3) { tab.click(css("dialog .segmented button:last-child")) }
      for mark in ["A", "B", "C1"] {
        tab.press_in("Move {mark}", "shift+{["left", "right", "up", "down"][rng.below(4)]}")
      }

      tab.click("Close")
      expect tab.texts(css(".offer figcaption")) == captions
      (drawn, leftover) = (read_slabs(tab, card), tab.texts(css("{card} .leftover")))
      is_moved = tab.has_text(css(card), "Moved by hand")
      tab.click(css("{card} button"))
      expect read_slabs(tab, "dialog") == drawn and tab.texts(css("dialog .leftover")) == leftover
      expect tab.is_visible("Put the pieces back") == is_moved
      tab.click("Close")
      times_moved += Int(is_moved)
    }
  }

  expect 4 <= times_moved <= 8
}

test "the shortlist says that the saved moves couldn't be read, until a piece is moved" {
  set_time_limit(2m)
  tab = open_page()
  tab.store(:unsent, "arrangements", `[{"slabs":[{"blo`)
  expect tab.is_visible("The saved moves couldn't be read")
  tab.click("Open Calacatta Oro")
  tab.press_in("Move A", "shift+left")
  expect not tab.is_visible("The saved moves couldn't be read")
}

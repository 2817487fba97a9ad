import test_tabs { BrowserTab, css }
import ./drawings { box_at, cut_marked, numbers_at, read_slabs }
import ./pages { enter_piece, open_page, start_from }
import ./stock

with test_tabs

// A step in the drawing of a block's veins, as it's seen once that has been laid on the slab.
fn as_seen(tab: BrowserTab, marble: Str, x: F64, y: F64) -> (F64, F64) {
  match numbers_at(tab, marble, "transform") {
    [scale] => (x * scale, y * scale)
    [a, b, c, d, _, _] => (a * x + c * y, b * x + d * y)
    else => panic("{marble} is neither scaled nor given a matrix")
  }
}

// Follows the bold veins of the stone that a picture uses, to see which way they mostly run.
fn veins_run_sideways(tab: BrowserTab, picture: Str) -> Bool {
  marble = tab.attribute(css("{picture} use"), "href") else panic("{picture} shows no stone")
  var across = 0.0, down = 0.0
  for vein in (tab.attribute(css("{marble} .bold"), "d") else "").replace("Z", "").split('M') {
    numbers = vein.words().list().filter_map(word => word.to_float())
    for at in 2..numbers.size by 2 {
      across += (numbers[at] - numbers[at - 2]).abs()
      down += (numbers[at + 1] - numbers[at - 1]).abs()
    }
  }

  (x, y) = as_seen(tab, marble, across, down)
  expect max(x.abs(), y.abs()) > 1.5 * min(x.abs(), y.abs())
  x.abs() > y.abs()
}

test "in every block, the veins that are drawn run through a piece the way that was asked for" {
  set_time_limit(2m)
  vein = each("Lengthwise", "Crosswise")
  tab = open_page()
  start_from(tab, "An empty job")
  tab.type("Vein of piece 1", vein)
  enter_piece(tab, 1, "900", "400")
  for block in stock.blocks() {
    card = ".offer[data-block='{block.number}']"
    cut = cut_marked(read_slabs(tab, card), "A")
    expect (veins_run_sideways(tab, card) == (cut.width == 900.0)) == (vein == "Lengthwise")
  }
}

test "each slab in the yard is filled with its own block's stone" {
  tab = open_page()
  tab.click("The yard")
  for block in stock.blocks() {
    marble = "#marble-{block.number}"
    expect tab.count(css("{marble}.stone-{block.stone.name}")) == 1
    ground = box_at(tab, "{marble} .ground")
    (left, top) = as_seen(tab, marble, ground.x, ground.y)
    (right, bottom) = as_seen(tab, marble, ground.x + ground.width, ground.y + ground.height)
    for slab in block.slabs {
      use = "[data-slab='{slab.id.label()}'] use"
      expect tab.attribute(css(use), "href") == marble
      (x, y) = (numbers_at(tab, use, "x")[0], numbers_at(tab, use, "y")[0])
      expect left + x <= 0.0 and right + x >= F64(slab.extent.width)
      expect top + y <= 0.0 and bottom + y >= F64(slab.extent.height)
    }
  }
}

test "a slab's description gives its vein as it's drawn" {
  (slab, words) = each(("322-3", "Side to side"), ("240-2", "Top to bottom"))
  tab = open_page()
  tab.click("The yard")
  tab.click("Inspect slab {slab}")
  expect tab.texts(css("dialog dd"))[3] == words
  expect veins_run_sideways(tab, "dialog") == (words == "Side to side")
}

// How far the middle of the block's stone is to the right of the picture's middle, in millimeters.
fn offset_of_stone(tab: BrowserTab, picture: Str) -> F64 {
  (frame, stone) = (tab.bounding_box(css(picture)), tab.bounding_box(css("{picture} use")))
  pixels = stone.x + stone.width / 2.0 - frame.x - frame.width / 2.0
  pixels / frame.width * numbers_at(tab, picture, "viewBox")[2]
}

// The stone is turned over by a style, so this asks the browser where it has put it.
test "the veins of neighboring slabs, and of a pair's halves, are seen as mirror images" {
  tab = open_page()
  tab.click("Open Calacatta Oro")
  for pictures in [
    ["dialog [data-slab='322-3'] .stone", "dialog [data-slab='322-4'] .stone"],
    ["dialog li:nth-child(3) .cutout:first-child", "dialog li:nth-child(3) .cutout:last-child"],
  ] {
    (first, second) = (offset_of_stone(tab, pictures[0]), offset_of_stone(tab, pictures[1]))

    // The veins slide by 6 mm from one slab to the next.
    expect first > 20.0 and (first + 6.0 + second).abs() < 1.0
  }
}

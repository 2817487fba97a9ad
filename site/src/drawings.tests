// Reads a drawing back from the page, and judges it as a person with a tape measure would. This
// deliberately shares no geometry with the page's own code.
import test_tabs { BrowserTab, css }
import ./geometry { Point }
import ./stock

const stocked = stock.blocks().flat_map(block => block.slabs)

pub data Box { x: F64, y: F64, width: F64, height: F64 }

data Spot { x: F64, y: F64, radius: F64 = 0.0 }

// Everything is as it's seen, after the slab has been turned over if it is. `trace` is the dashed
// outline around a remnant.
pub data DrawnSlab {
  label: Text,
  width: F64,
  cuts: Map<Text, Box>,
  remnant: Box?,
  outline: List<Spot>,
  trace: List<Spot>,
  flaws: List<Spot>,
}

fn text_at(tab: BrowserTab, selector: Str, name: Str) -> Text {
  tab.attribute(css(selector), name) else panic("{selector} has no {name}")
}

pub fn numbers_at(tab: BrowserTab, selector: Str, name: Str) -> List<F64> {
  var text = text_at(tab, selector, name)
  for separator in ["M", "L", ",", "matrix(", "scale(", ")"] { text = text.replace(separator, " ") }
  text.words().list().map(word => word.to_float() else panic("{word} isn't a number"))
}

pub fn box_at(tab: BrowserTab, selector: Str) -> Box {
  sides = ["x", "y", "width", "height"].map(name => numbers_at(tab, selector, name)[0])
  Box { x: sides[0], y: sides[1], width: sides[2], height: sides[3] }
}

fn corners_at(tab: BrowserTab, selector: Str) -> List<Spot> {
  numbers_at(tab, selector, "points").chunks(2).map(it => Spot { x: it[0], y: it[1] })
}

fn spots_along(from: Spot, to: Spot) -> List<Spot> {
  List.filled_by(11, step => {
    share = F64(step) / 10.0
    Spot { ..from, x: from.x + (to.x - from.x) * share, y: from.y + (to.y - from.y) * share }
  })
}

fn read_flaws(tab: BrowserTab, figure: Str) -> List<Spot> {
  var spots = List<Spot>()
  for nth in 1..=tab.count(css("{figure} .flaw")) {
    crayon = "{figure} .flaw:nth-of-type({nth}) .crayon"
    expect tab.is_visible(css(crayon))
    radius = numbers_at(tab, crayon, "stroke-width")[0] / 2.0
    if tab.attribute(css(crayon), "d") is none {
      circle = ["cx", "cy", "r"].map(name => numbers_at(tab, crayon, name)[0])
      spots.push(Spot { x: circle[0], y: circle[1], radius: circle[2] + radius })
      continue
    }

    for line in numbers_at(tab, crayon, "d").chunks(4) {
      spots.extend(
        spots_along(Spot { x: line[0], y: line[1], radius }, Spot { x: line[2], y: line[3] })
      )
    }
  }

  spots
}

// A cut would seem clear of a flaw that wasn't drawn, so each picture has to show its slab exactly
// as the stock has it. Even-numbered slabs are seen from the back.
fn expect_true_to_stock(drawn: DrawnSlab) {
  (name, count) = drawn.label.cut('R')
  slab = stocked.first_where(it => "{it.id.block}-{it.id.number}" == name)
    else panic("{drawn.label} isn't in stock")
  var flaws = List<Spot>()
  for flaw in slab.flaws {
    for stroke in flaw.strokes {
      from = spot_at(stroke.from, flaw.radius)
      flaws.extend(
        if flaw.kind == :crack { spots_along(from, spot_at(stroke.to, 0)) } else { [from] }
      )
    }
  }

  (scale, shift) = if slab.id.number % 2 == 0 { (-1.0, F64(slab.extent.width)) } else { (1.0, 0.0) }
  expect drawn.width == F64(slab.extent.width)
  whole = DrawnSlab {
    ..drawn,
    outline: turned(slab.outline.corners.map(it => spot_at(it, 0)), scale, shift),
    flaws: turned(flaws, scale, shift),
  }

  if count is none {
    expect drawn == whole and drawn.trace.is_empty()
    return
  }

  // A remnant is a rectangle of its slab that has no flaw in it, and lies in that slab's outline.
  expect drawn.trace == whole.outline
  edges = drawn.bounds()
  expect drawn.outline.size == 4 and (drawn.area() * 1e6 - edges.width * edges.height).abs() < 0.5
  expect drawn.flaws.is_empty() and whole.holds(edges, 1.0)
  expect whole.flaws.all(flaw => edges.clears(flaw, 1.0))
}

pub fn DrawnSlab.bounds(self) -> Box {
  (xs, ys) = (@outline.map(spot => spot.x), @outline.map(spot => spot.y))
  (x, y) = (xs.min() else 0.0, ys.min() else 0.0)
  Box { x, y, width: (xs.max() else 0.0) - x, height: (ys.max() else 0.0) - y }
}

fn spot_at(point: Point, radius: Int) -> Spot {
  Spot { x: F64(point.x), y: F64(point.y), radius: F64(radius) }
}

fn turned(spots: [Spot], scale: F64, shift: F64) -> List<Spot> {
  spots.map(it => Spot { ..it, x: it.x * scale + shift })
}

// `figure` holds one picture of a slab, with or without cuts.
pub fn read_slab(tab: BrowserTab, figure: Str) -> DrawnSlab {
  turn = numbers_at(tab, "{figure} .face", "transform")
  (scale, shift) = (turn[0], turn.get(4) else 0.0)
  expect (scale < 0.0) == (tab.count(css("{figure} .stone.turned")) == 1)
  has_trace = tab.is_visible(css("{figure} .trace"))
  drawn = DrawnSlab {
    label: text_at(tab, "{figure} .slab-picture", "data-slab"),
    width: numbers_at(tab, "{figure} .marks", "viewBox")[2],
    cuts: Map.of(
      tab.texts(css("{figure} .tag")),
      mark => (mark, box_at(tab, "{figure} [data-mark={mark}] rect")),
    ),
    remnant: if tab.count(css("{figure} .remnant")) == 0 {
      none
    } else {
      box_at(tab, "{figure} .remnant rect")
    },
    outline: turned(corners_at(tab, "{figure} .edge"), scale, shift),
    trace: if has_trace {
      turned(corners_at(tab, "{figure} .face .trace"), scale, shift)
    } else {
      []
    },
    flaws: turned(read_flaws(tab, figure), scale, shift),
  }

  expect_true_to_stock(drawn)
  drawn
}

pub fn read_slabs(tab: BrowserTab, within: Str) -> List<DrawnSlab> {
  count = tab.count(css("{within} .easel figure"))
  slabs = List.filled_by(
    count,
    index => read_slab(tab, "{within} .easel figure:nth-of-type({index + 1})"),
  )
  expect tab.texts(css("{within} .easel figcaption")) == slabs.map(slab => slab.label)
  slabs
}

fn Box.distance_to(self, other: Box) -> F64 {
  dx = max(0.0, max(@x - other.x - other.width, other.x - @x - @width))
  dy = max(0.0, max(@y - other.y - other.height, other.y - @y - @height))
  (dx * dx + dy * dy).sqrt()
}

fn Box.clears(self, spot: Spot, gap: F64) -> Bool {
  @distance_to(Box { x: spot.x, y: spot.y, width: 0.0, height: 0.0 }) >= spot.radius + gap
}

// The outline goes once around the box's middle, and never comes within the gap of the box.
fn DrawnSlab.holds(self, box: Box, gap: F64) -> Bool {
  (x, y) = (box.x + box.width / 2.0, box.y + box.height / 2.0)
  var angle = 0.0
  for index, from in @outline {
    to = @outline[(index + 1) % @outline.size]
    if not spots_along(from, to).all(spot => box.clears(spot, gap)) { return false }
    cross = (from.x - x) * (to.y - y) - (from.y - y) * (to.x - x)
    angle += cross.atan2((from.x - x) * (to.x - x) + (from.y - y) * (to.y - y))
  }

  angle.abs() > 6.0
}

pub fn DrawnSlab.number(self) -> Int {
  (@label.cut('-').1 else "").cut('R').0.to_int() else panic("a slab's label has its number")
}

// Checks the brief's rules on the drawing.
pub fn expect_lawful(slabs: [DrawnSlab], kerf: F64) {
  for index, slab in slabs {
    expect slab.label.cut('-').0 == slabs[0].label.cut('-').0 and slab.cuts.size > 0
    var boxes = slab.cuts.values()
    if slab.remnant is some(box) { boxes.push(box) }
    for later, box in boxes {
      expect slab.holds(box, kerf) and slab.flaws.all(flaw => box.clears(flaw, kerf))
      expect boxes[..later].all(other => box.distance_to(other) >= kerf)
    }

    for mark, box in slab.cuts {
      letter = mark.strip_suffix("1") else continue
      next = slabs[index + 1]
      expect next.number() == slab.number() + 1
      expect next.cuts.get("{letter}2") == Box { ..box, x: slab.width - box.x - box.width }
    }
  }
}

// In square meters, added up in upright strips.
pub fn DrawnSlab.area(self) -> F64 {
  var area = 0.0
  for index, from in @outline {
    to = @outline[(index + 1) % @outline.size]
    area += (to.x - from.x) * (to.y + from.y) / 2.0
  }

  area.abs() / 1e6
}

pub fn DrawnSlab.remnant_area(self) -> F64 {
  @remnant.map(box => box.width * box.height / 1e6) else 0.0
}

pub fn cut_marked(slabs: [DrawnSlab], mark: Str) -> Box {
  slabs.filter_map(slab => slab.cuts.get(mark).map(box => box)).first()
    else panic("no cut is marked {mark}")
}

// How far a box is from the slab's leftmost and topmost points.
pub fn DrawnSlab.offset_of(self, box: Box) -> (Int, Int) {
  left = @outline.map(spot => spot.x.to_int() else 0).min() else 0
  top = @outline.map(spot => spot.y.to_int() else 0).min() else 0
  ((box.x.to_int() else 0) - left, (box.y.to_int() else 0) - top)
}

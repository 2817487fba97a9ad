import ./geometry { Point, Rect }

test "every slab fills most of its block's face, and stays within it" {
  for block in blocks() {
    for slab in block.slabs {
      face = Rect.at(Point { x: 0, y: 0 }, slab.extent)
      expect slab.outline.corners.all(corner => face.holds(corner))
      expect face.area() * 3 / 4 < slab.outline.area() < face.area()
    }
  }
}

test "most slabs have a flaw, and every flaw starts on the stone" {
  slabs = blocks().flat_map(block => block.slabs)
  expect slabs.count(slab => slab.flaws.size > 0) > slabs.size * 3 / 4
  for slab in slabs {
    expect slab.flaws.all(flaw => slab.outline.holds(flaw.strokes[0].from))
  }
}

import random
import ./samples { crack_at, pit, rect, sample_slab }
import ./stock

test "a pit leaves room on each of its four sides" {
  space = Space.sound(sample_slab(1, flaws: [pit(1000, 500, 50)]))
  expect Set.of(space.rects) == Set.of([
    rect(1, 1, 950, 1999), rect(1050, 1, 2999, 1999), rect(1, 1, 2999, 450),
    rect(1, 550, 2999, 1999),
  ])
}

test "a piece that's dropped on a crack slides to the nearer side" {
  space = Space.sound(sample_slab(1, flaws: [crack_at(1500)])).inset(4)
  expect space.nearest(rect(1100, 300, 1700, 700)) == rect(896, 300, 1496, 700)
  expect space.nearest(rect(1300, 300, 1900, 700)) == rect(1504, 300, 2104, 700)
  expect space.nearest(rect(100, 300, 700, 700)) == rect(100, 300, 700, 700)
  expect space.nearest(rect(0, 0, 1600, 400)) is none
}

test "on the yard's slabs, the space holds just the rectangles that a slab can yield" {
  var rng = random.new(1), accepted = 0
  for slab in stock.blocks().flat_map(block => block.slabs) {
    space = Space.sound(slab).inset(4)
    for _ in 0..200 {
      corner = Point { x: rng.between(-50, 3000), y: rng.between(-50, 1900) }
      piece = Rect.at(corner, Extent { width: rng.between(50, 1200), height: rng.between(50, 700) })
      has_room = space.rects.any(room => room.covers(piece))
      expect has_room == slab.can_yield(piece, 4)
      if has_room { accepted += 1 }
    }

    expect space.rects.all(room => slab.can_yield(room, 4))
  }

  expect accepted > 1000
}

test "no room in a slab's space lies within another" {
  for block in stock.blocks() {
    rooms = Space.sound(block.slabs[0]).rects
    expect rooms.all(room => rooms.count(other => other.covers(room)) == 1)
  }
}

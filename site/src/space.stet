// The room that's left on a slab, as the list of its largest empty rectangles. These overlap, and a
// piece fits at a position just when one of them holds it. This only guides the search: whatever is
// chosen from it still has to pass `Plan.checked`.
import ./geometry { Extent, Point, Rect }
import ./job { shortest_side }
import ./slab { Slab }

pub data Space { rects: List<Rect> }

// The room inside a slab's outline, as if it had no flaws.
pub fn Space.on_paper(slab: Slab) -> Space {
  var space = Space { rects: [Rect.at(Point { x: 0, y: 0 }, slab.extent)] }
  for index in 0..slab.outline.corners.size {
    space = space.without(slab.outline.edge_box(index).grown(1))
  }

  // What's left of a chipped corner is empty too, but it isn't stone.
  space.rects.retain(rect => slab.outline.holds(rect.corner()))
  space
}

pub fn Space.without_flaws(self, slab: Slab) -> Space {
  var space = self
  for flaw in slab.flaws {
    for stroke in flaw.strokes { space = space.without(stroke.box().grown(flaw.radius)) }
  }

  space
}

pub fn Space.sound(slab: Slab) -> Space { Space.on_paper(slab).without_flaws(slab) }

// Each rectangle that the obstacle cuts into gives way to its parts on the obstacle's four sides.
pub fn Space.without(self, obstacle: Rect) -> Space {
  var kept = List<Rect>(), bordering = List<Rect>(), struck = List<Rect>()
  for rect in @rects {
    if rect.is_apart(obstacle, 1) {
      kept.push(rect)
    } else if rect.is_apart(obstacle, 0) {
      bordering.push(rect)
    } else {
      struck.push(rect)
    }
  }

  // A part never covers one on another side of the obstacle, so each side is sifted by itself.
  var parts = largest(struck.map(rect => Rect { ..rect, right: obstacle.left }))
  parts += largest(struck.map(rect => Rect { ..rect, left: obstacle.right }))
  parts += largest(struck.map(rect => Rect { ..rect, bottom: obstacle.top }))
  parts += largest(struck.map(rect => Rect { ..rect, top: obstacle.bottom }))

  // A part borders the obstacle, so only a rectangle that does too can cover it.
  parts.retain(part => not bordering.any(rect => rect.covers(part)))
  Space { rects: kept + bordering + parts }
}

// Those that could hold a piece, and that no other covers.
fn largest(rects: [Rect]) -> List<Rect> {
  var found = List<Rect>()
  for new in rects {
    if min(new.width(), new.height()) < shortest_side or found.any(rect => rect.covers(new)) {
      continue
    }

    if found.any(rect => new.covers(rect)) { found.retain(rect => not new.covers(rect)) }
    found.push(new)
  }

  found
}

// Leaves room for the saw around whatever is placed.
pub fn Space.inset(self, margin: Int) -> Space {
  Space { rects: @rects.map(rect => rect.grown(-margin)) }
}

// Just the rectangles that are large enough for this extent.
pub fn Space.fitting(self, extent: Extent) -> Space {
  Space { rects: @rects.filter(rect => rect.fits(extent)) }
}

// Where a piece of this extent would have room in both spaces.
pub fn Space.shared_with(self, other: Space, extent: Extent) -> Space {
  theirs = other.fitting(extent)
  var rects = List<Rect>()
  for rect in @fitting(extent).rects {
    for their_rect in theirs.rects {
      overlap = rect.overlap(their_rect)
      if overlap.fits(extent) { rects.push(overlap) }
    }
  }

  Space { rects }
}

// The closest position to `wanted` at which it has room.
pub fn Space.nearest(self, wanted: Rect) -> Rect? {
  extent = wanted.extent()
  choices = @fitting(extent).rects.map(room => Point {
    x: wanted.left.clamp(room.left, room.right - extent.width),
    y: wanted.top.clamp(room.top, room.bottom - extent.height),
  })

  corner = try choices.min_by(it => (it.x - wanted.left).pow(2) + (it.y - wanted.top).pow(2))
  Rect.at(corner, extent)
}

// A slab of marble, its flaws, and which parts of it are sound.
//
// Positions are measured in the block, before it was sawn. So the same rectangle on two
// neighboring slabs is the same stone, a slice apart.
import json { Json }
import ./geometry { Extent, Point, Rect, apart_is_distant, are_distant, squares_grow }
import ./outline { Outline, stays_within }
import ./remnant { is_useful }
import ./stone { Stone }

// Slabs are numbered in the order that they were sawn from their block. `remnant` is 0 for a whole
// slab, 1 for its remnant, 2 for that one's remnant, and so on.
pub data SlabId is Json { block: Int, number: Int, remnant: Int = 0 }

pub fn SlabId.is_whole(self) -> Bool { @remnant == 0 }

pub fn SlabId.whole(self) -> SlabId { SlabId { ..self, remnant: 0 } }

// Whether the two are the same slab, or what was left of it at different times.
pub fn SlabId.shares_stone_with(self, other: SlabId) -> Bool {
  claim result == (@block == other.block and @number == other.number)

  @whole() == other.whole()
}

pub fn SlabId.next_remnant(self) -> SlabId { SlabId { ..self, remnant: @remnant + 1 } }

// A remnant's neighbors are whatever is left of its slab's.
pub fn SlabId.follows(self, other: SlabId) -> Bool {
  claim result == (@block == other.block and @number == other.number + 1)

  @block == other.block and @number > other.number and @number - 1 == other.number
}

pub fn SlabId.label(self) -> Text {
  if @is_whole() {
    "{@block}-{@number}"
  } else {
    remnant_label("{@block}", "{@number}", "{@remnant}")
  }
}

// This takes text, since a figure that was saved may no longer be a number.
pub fn remnant_label(block: Str, number: Str, remnant: Str) -> Text { "{block}-{number}R{remnant}" }

pub type Axis = horizontal | vertical

pub type FlawKind = crack | pit | stain

pub data Stroke { from: Point, to: Point }

// A flaw is all the stone within `radius` of its strokes. A pit has one stroke, of no length.
pub data Flaw { kind: FlawKind, strokes: List<Stroke>, radius: Int } where radius >= 0

// `extent` is the face of the block, which the outline lies in. A remnant is a Slab too, so every
// rule of cutting holds on it.
pub data Slab {
  id: SlabId,
  stone: Stone,
  extent: Extent,
  vein: Axis,
  outline: Outline,
  flaws: List<Flaw>,
}

// A slab or a remnant is sold uncut, by the area inside its outline, to the nearest euro.
pub fn Slab.price(self) -> Int { (@outline.area() * @stone.price + 500_000) / 1_000_000 }

pub const widest_kerf = 12

// The width of the saw's cut.
pub type Kerf = Int where 1 <= it <= widest_kerf

pub fn Stroke.box(self) -> Rect {
  // The claims judge a flaw by this, so it has to hold the stroke from end to end.
  claim result.holds(@from) and result.holds(@to)

  Rect.spanning(@from, @to)
}

// No point of the rectangle comes within the saw's width of the flaw.
spec fn Flaw.is_clear_of(self, rect: Rect, kerf: Kerf) -> Bool {
  every stroke in @strokes {
    every p: Point, q: Point {
      if rect.holds(p) and stroke.box().holds(q) { are_distant(p, q, @radius + kerf) }
    }
  }
}

// What it means for a rectangle to be fit to cut: every point of it, and of the saw's path around
// it, is on the stone, and it's clear of every flaw.
pub spec fn Slab.is_sound(self, rect: Rect, kerf: Kerf) -> Bool {
  (every point: Point {
    if rect.grown(kerf).holds(point) { @outline.is_around(point) }
  }) and every flaw in @flaws { flaw.is_clear_of(rect, kerf) }
}

fn Flaw.misses(self, rect: Rect, kerf: Kerf) -> Bool {
  claim if result { @is_clear_of(rect, kerf) }

  gap = @radius + kerf
  if not @strokes.all(stroke => rect.is_apart(stroke.box(), gap)) { return false }
  prove every stroke in @strokes {
    every p: Point, q: Point {
      if rect.holds(p) and stroke.box().holds(q) { are_distant(p, q, gap) }
    }
  } by {
    if rect.holds(p) and stroke.box().holds(q) { apart_is_distant(rect, stroke.box(), gap, p, q) }
  }

  true
}

// This errs on the safe side, since it keeps off the whole box around each edge and stroke.
pub fn Slab.can_yield(self, rect: Rect, kerf: Kerf) -> Bool {
  claim if result { @is_sound(rect, kerf) }

  @outline.surrounds(rect.grown(kerf)) and @flaws.all(flaw => flaw.misses(rect, kerf))
}

// Whether both corners are within the face of the block.
pub fn Slab.has_on_face(self, rect: Rect) -> Bool {
  face = Rect.at(Point { x: 0, y: 0 }, @extent)
  face.holds(rect.corner()) and face.holds(Point { x: rect.right, y: rect.bottom })
}

// The part of this slab that's inside `edges`, if that's useful and sound. It keeps its veins, its
// polished face and its place in the block.
pub fn Slab.remnant(self, count: Int, edges: Rect) -> Slab? {
  claim if result is some(part) {
    part.id == SlabId { ..@id, remnant: count }
      and (part.stone, part.extent, part.vein) == (@stone, @extent, @vein)
      and part.outline == Outline.of(edges)
      and @is_sound(edges, 1)
  }

  if not (@has_on_face(edges) and is_useful(edges) and @can_yield(edges, 1)) { return none }
  Slab { ..self, id: SlabId { ..@id, remnant: count }, outline: Outline.of(edges), flaws: [] }
}

// A remnant has no flaws of its own. Still, whatever is fit to cut from it is inside its slab's
// outline and clear of that slab's flaws, with a saw of any width.
pub proof fn sound_on_remnant(whole: Slab, count: Int, edges: Rect, rect: Rect, kerf: Kerf) {
  require rect.left <= rect.right and rect.top <= rect.bottom
  claim if whole.remnant(count, edges) returns some(part) and part.is_sound(rect, kerf) {
    edges.covers(rect.grown(kerf)) and whole.is_sound(rect, kerf)
  }

  if whole.remnant(count, edges) returns some(part) and part.is_sound(rect, kerf) {
    stays_within(edges, Point { x: rect.left - kerf, y: rect.top - kerf })
    stays_within(edges, Point { x: rect.right + kerf, y: rect.bottom + kerf })
    prove every flaw in whole.flaws { flaw.is_clear_of(rect, kerf) } by {
      clear_inside(flaw, edges, rect, kerf)
    }
  }
}

// What lies the saw's width inside `edges` is that much farther from a flaw outside them.
proof fn clear_inside(flaw: Flaw, edges: Rect, rect: Rect, kerf: Kerf) {
  claim if flaw.misses(edges, 1) returns true and edges.covers(rect.grown(kerf)) {
    flaw.is_clear_of(rect, kerf)
  }

  if flaw.misses(edges, 1) returns true and edges.covers(rect.grown(kerf)) {
    prove every stroke in flaw.strokes {
      every p: Point, q: Point {
        if rect.holds(p) and stroke.box().holds(q) { are_distant(p, q, flaw.radius + kerf) }
      }
    } by {
      squares_grow(flaw.radius + kerf, p.x - q.x)
      squares_grow(flaw.radius + kerf, p.y - q.y)
    }
  }
}

// Every second slab is polished on its back, so that neighbors open like the pages of a book.
pub fn Slab.is_turned_over(self) -> Bool { @id.number % 2 == 0 }

// Where a rectangle is seen on the polished face.
pub fn Slab.on_face(self, rect: Rect) -> Rect {
  if not @is_turned_over() { return rect }
  Rect { ..rect, left: @extent.width - rect.right, right: @extent.width - rect.left }
}

// The same rectangle on neighboring slabs is seen as a mirror image.
pub proof fn neighbors_mirror(first: Slab, second: Slab, rect: Rect) {
  require second.id.follows(first.id) and first.extent == second.extent
  claim if first.on_face(rect) returns a and second.on_face(rect) returns b {
    a.top == b.top
      and a.bottom == b.bottom
      and a.left + b.right == first.extent.width
      and a.right + b.left == first.extent.width
  }
}

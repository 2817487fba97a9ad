// The irregular edge of a slab, and what it means to lie inside it.
import ./geometry { Point, Rect }

// Any polygon. The last corner is joined to the first.
pub data Outline { corners: List<Point> }

pub fn Outline.of(rect: Rect) -> Outline {
  Outline {
    corners: [
      Point { x: rect.left, y: rect.top },
      Point { x: rect.right, y: rect.top },
      Point { x: rect.right, y: rect.bottom },
      Point { x: rect.left, y: rect.bottom },
    ],
  }
}

fn Outline.corner_after(self, index: Int) -> Point {
  if index + 1 < @corners.size { @corners[index + 1] } else { @corners[0] }
}

// The smallest rectangle around the edge that starts at this corner.
pub fn Outline.edge_box(self, index: Int) -> Rect {
  Rect.spanning(@corners[index], @corner_after(index))
}

pub fn Outline.bounds(self) -> Rect {
  (xs, ys) = (@corners.map(corner => corner.x), @corners.map(corner => corner.y))
  Rect {
    left: xs.min() else 0,
    top: ys.min() else 0,
    right: xs.max() else 0,
    bottom: ys.max() else 0,
  }
}

// In square millimeters, by the shoelace formula.
pub fn Outline.area(self) -> Int {
  var doubled = 0
  for index, corner in @corners {
    next = @corner_after(index)
    doubled += corner.x * next.y - next.x * corner.y
  }

  doubled.abs() / 2
}

// Whether a ray that goes right from `point` crosses the edge from `a` to `b`.
spec fn ray_crosses(point: Point, a: Point, b: Point) -> Bool {
  if (a.y > point.y) == (b.y > point.y) { return false }
  (upper, lower) = if a.y < b.y { (a, b) } else { (b, a) }
  (point.x - upper.x) * (lower.y - upper.y) < (lower.x - upper.x) * (point.y - upper.y)
}

spec fn crosses_oddly(outline: Outline, point: Point, edges: Int) -> Bool {
  if edges <= 0 or edges > outline.corners.size { return false }
  crosses_oddly(outline, point, edges - 1)
    != ray_crosses(point, outline.corners[edges - 1], outline.corner_after(edges - 1))
}

// A point is inside if a ray from it crosses an odd number of edges. The page fills a slab's
// picture by the same rule.
pub spec fn Outline.is_around(self, point: Point) -> Bool {
  crosses_oddly(self, point, @corners.size)
}

pub fn Outline.holds(self, point: Point) -> Bool {
  claim result == @is_around(point)

  var is_inside = false
  for index, corner in @corners {
    next = @corner_after(index)
    if (corner.y > point.y) == (next.y > point.y) { continue }
    side = (point.x - corner.x) * (next.y - corner.y) - (next.x - corner.x) * (point.y - corner.y)
    if side != 0 and (side < 0) == (corner.y < next.y) { is_inside = not is_inside }
  }

  is_inside
}

// No point outside a rectangle is inside its outline.
pub proof fn stays_within(rect: Rect, point: Point) {
  require rect.left <= rect.right and rect.top <= rect.bottom
  claim if Outline.of(rect) returns outline and outline.is_around(point) { rect.holds(point) }
}

fn Outline.stays_out_of(self, rect: Rect) -> Bool {
  claim result == every index in 0..@corners.size { @edge_box(index).is_apart(rect, 1) }

  for index in 0..@corners.size {
    if not @edge_box(index).is_apart(rect, 1) { return false }
  }

  true
}

// Whether the whole rectangle is inside. Its four corners wouldn't show that, since a notch can
// reach in between them. It's enough that one corner is inside and no edge comes near.
pub fn Outline.surrounds(self, rect: Rect) -> Bool {
  claim if result {
    every point: Point {
      if rect.holds(point) { @is_around(point) }
    }
  }

  if not @stays_out_of(rect) { return false }
  prove every point: Point {
    if rect.holds(point) { @is_around(point) == @is_around(rect.corner()) }
  } by {
    if rect.holds(point) { rays_agree(self, rect, point, rect.corner(), @corners.size) }
  }

  @holds(rect.corner())
}

// Rays from two points of a rectangle bound a strip to its right. An edge that stays out of the
// rectangle crosses just one of the rays only when it enters or leaves that strip, and a closed
// outline leaves as often as it enters.
proof fn rays_agree(outline: Outline, rect: Rect, p: Point, q: Point, edges: Int) {
  require rect.holds(p) and rect.holds(q) and 0 <= edges <= outline.corners.size
  require every index in 0..outline.corners.size { outline.edge_box(index).is_apart(rect, 1) }
  claim if edges > 0 {
    (crosses_oddly(outline, p, edges) != crosses_oddly(outline, q, edges))
      == (is_in_strip(outline.corners[0], rect, p, q)
        != is_in_strip(outline.corner_after(edges - 1), rect, p, q))
  }

  if edges > 0 {
    rays_agree(outline, rect, p, q, edges - 1)
    a = outline.corners[edges - 1]
    b = outline.corner_after(edges - 1)
    edge_agrees(a, b, rect, p, q)
  }
}

proof fn edge_agrees(a: Point, b: Point, rect: Rect, p: Point, q: Point) {
  require rect.holds(p) and rect.holds(q)
  require max(a.x, b.x) < rect.left
    or min(a.x, b.x) > rect.right
    or max(a.y, b.y) < rect.top
    or min(a.y, b.y) > rect.bottom
  claim (ray_crosses(p, a, b) != ray_crosses(q, a, b))
    == (is_in_strip(a, rect, p, q) != is_in_strip(b, rect, p, q))

  // The two rays are alike, so the same fact is stated for each.
  crossing_from_afar(p, a, b)
  crossing_from_afar(q, a, b)
}

spec fn is_in_strip(corner: Point, rect: Rect, p: Point, q: Point) -> Bool {
  corner.x > rect.right and (corner.y > p.y) != (corner.y > q.y)
}

// A ray crosses an edge at its height that's wholly to the right, and never one to the left.
proof fn crossing_from_afar(point: Point, a: Point, b: Point) {
  claim if point.x < min(a.x, b.x) {
    ray_crosses(point, a, b) == ((a.y > point.y) != (b.y > point.y))
  }

  claim if point.x > max(a.x, b.x) { not ray_crosses(point, a, b) }
}

// Points and upright rectangles. Every length is in whole millimeters, so nothing is ever rounded.
import json { Json }

pub data Point { x: Int, y: Int }

// A rectangle includes its four sides. As on a screen, y grows downward.
pub data Rect is Json { left: Int, top: Int, right: Int, bottom: Int }

pub data Extent { width: Int, height: Int }

pub fn Rect.at(corner: Point, extent: Extent) -> Rect {
  Rect {
    left: corner.x,
    top: corner.y,
    right: corner.x + extent.width,
    bottom: corner.y + extent.height,
  }
}

// The smallest rectangle that holds the straight line between two points.
pub fn Rect.spanning(a: Point, b: Point) -> Rect {
  claim result.holds(a) and result.holds(b)

  Rect { left: min(a.x, b.x), top: min(a.y, b.y), right: max(a.x, b.x), bottom: max(a.y, b.y) }
}

pub fn Rect.width(self) -> Int { @right - @left }

pub fn Rect.height(self) -> Int { @bottom - @top }

pub fn Rect.extent(self) -> Extent {
  // A piece's size is judged by this, in the claims as well as the code.
  claim @left + result.width == @right and @top + result.height == @bottom

  Extent { width: @width(), height: @height() }
}

pub fn Rect.area(self) -> Int {
  claim result == (@right - @left) * (@bottom - @top)

  @width() * @height()
}

pub fn Rect.corner(self) -> Point { Point { x: @left, y: @top } }

pub fn Rect.shifted(self, dx: Int, dy: Int) -> Rect {
  Rect { left: @left + dx, top: @top + dy, right: @right + dx, bottom: @bottom + dy }
}

// A negative margin shrinks the rectangle.
pub fn Rect.grown(self, margin: Int) -> Rect {
  claim every inner: Point, near: Point {
    is_near = -margin <= near.x - inner.x <= margin and -margin <= near.y - inner.y <= margin
    if @holds(inner) and is_near { result.holds(near) }
  }

  Rect {
    left: @left - margin,
    top: @top - margin,
    right: @right + margin,
    bottom: @bottom + margin,
  }
}

pub fn Rect.holds(self, point: Point) -> Bool {
  @left <= point.x <= @right and @top <= point.y <= @bottom
}

pub fn Rect.covers(self, other: Rect) -> Bool {
  @left <= other.left and other.right <= @right and @top <= other.top and other.bottom <= @bottom
}

pub fn Rect.fits(self, extent: Extent) -> Bool {
  @width() >= extent.width and @height() >= extent.height
}

// If the two don't meet, the result's width or height is negative.
pub fn Rect.overlap(self, other: Rect) -> Rect {
  Rect {
    left: max(@left, other.left),
    top: max(@top, other.top),
    right: min(@right, other.right),
    bottom: min(@bottom, other.bottom),
  }
}

// Whether a strip at least `gap` wide runs between the two rectangles.
pub fn Rect.is_apart(self, other: Rect, gap: Int) -> Bool {
  @right + gap <= other.left
    or other.right + gap <= @left
    or @bottom + gap <= other.top
    or other.bottom + gap <= @top
}

// Whether two points are at least `distance` apart, as a tape would measure it.
pub spec fn are_distant(a: Point, b: Point, distance: Int) -> Bool {
  (a.x - b.x) * (a.x - b.x) + (a.y - b.y) * (a.y - b.y) >= distance * distance
}

// `is_apart` means what it should: no point of one rectangle comes within the gap of the other.
pub proof fn apart_is_distant(a: Rect, b: Rect, gap: Int, p: Point, q: Point) {
  require gap >= 0 and a.is_apart(b, gap) and a.holds(p) and b.holds(q)
  claim are_distant(p, q, gap)

  squares_grow(gap, p.x - q.x)
  squares_grow(gap, p.y - q.y)
}

pub proof fn squares_grow(gap: Int, step: Int) {
  claim step * step >= 0
  claim if 0 <= gap and (step >= gap or step <= -gap) { step * step >= gap * gap }
}

test "rectangles are apart at exactly the gap, and no closer" {
  piece = Rect { left: 0, top: 0, right: 100, bottom: 50 }
  expect piece.is_apart(Rect { left: 104, top: 0, right: 200, bottom: 50 }, 4)
  expect not piece.is_apart(Rect { left: 103, top: 0, right: 200, bottom: 50 }, 4)
  expect piece.is_apart(Rect { left: 0, top: -60, right: 100, bottom: -4 }, 4)
  expect not piece.is_apart(Rect { left: 40, top: -60, right: 60, bottom: 200 }, 4)
}

// What makes a leftover worth putting back on the rack.
import ./geometry { Rect }

// From the largest use to the smallest.
pub table Use | label: Str     | length: Int | width: Int {
  island      | "an island"    | 1800        | 900
  counter     | "a countertop" | 1500        | 600
  vanity      | "a vanity top" | 900         | 500
}

fn Use.is_served_by(self, rect: Rect) -> Bool {
  max(rect.width(), rect.height()) >= @length and min(rect.width(), rect.height()) >= @width
}

pub fn best_use(rect: Rect) -> Use? { Use.all.first_where(use => use.is_served_by(rect)) }

pub fn is_useful(rect: Rect) -> Bool {
  spec across = rect.right - rect.left
  spec down = rect.bottom - rect.top
  claim result == ((across >= 900 and down >= 500) or (across >= 500 and down >= 900))

  Use.vanity.is_served_by(rect)
}

pub fn largest_useful(rects: [Rect]) -> Rect? {
  rects.filter(is_useful).max_by(rect => rect.area())
}

test "a long sliver is no remnant, whatever its area" {
  sliver = Rect { left: 0, top: 0, right: 3000, bottom: 499 }
  vanity = Rect { left: 0, top: 0, right: 500, bottom: 900 }
  expect largest_useful([sliver]) is none
  expect largest_useful([sliver, vanity]) == vanity
  expect best_use(vanity) == :vanity
  expect best_use(Rect { ..sliver, bottom: 899 }) == :counter
  expect best_use(Rect { ..sliver, bottom: 900 }) == :island
}

test "each use needs its full length and its full width" {
  (use, length, width) =
    each((Use.island, 1800, 900), (Use.counter, 1500, 600), (Use.vanity, 900, 500))
  exact = Rect { left: 0, top: 0, right: length, bottom: width }
  expect best_use(exact) == use
  expect best_use(Rect { ..exact, left: 1 }) != use and best_use(Rect { ..exact, top: 1 }) != use
}

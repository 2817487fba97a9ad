// A square of 100, with a V-shaped notch that reaches from its top edge down to (50, 40).
fn notched() -> Outline {
  corners = [(0, 0), (40, 0), (50, 40), (60, 0), (100, 0), (100, 100), (0, 100)]
  Outline { corners: corners.map(((x, y)) => Point { x, y }) }
}

test "a point in a notch is outside, and one beside it is inside" {
  expect not notched().holds(Point { x: 50, y: 20 })
  expect notched().holds(Point { x: 44, y: 20 }) and notched().holds(Point { x: 56, y: 20 })
  expect notched().holds(Point { x: 20, y: 40 })
  expect not notched().holds(Point { x: -5, y: 40 })
}

test "a rectangle with all four corners on the stone can still cross a notch" {
  expect not notched().surrounds(Rect { left: 10, top: 10, right: 90, bottom: 90 })
  expect not notched().surrounds(Rect { left: 10, top: 40, right: 90, bottom: 90 })
  expect notched().surrounds(Rect { left: 1, top: 41, right: 99, bottom: 99 })
}

test "a rectangle that's beside the outline, or around it, isn't inside" {
  expect not notched().surrounds(Rect { left: 200, top: 10, right: 220, bottom: 30 })
  expect not notched().surrounds(Rect { left: -10, top: -10, right: 110, bottom: 110 })
  expect not Outline { corners: [] }.surrounds(Rect { left: 0, top: 0, right: 1, bottom: 1 })
}

test "the area leaves out the notch, and the bounds don't" {
  expect notched().bounds() == Rect { left: 0, top: 0, right: 100, bottom: 100 }
  expect notched().area() == 100 * 100 - 20 * 40 / 2
}

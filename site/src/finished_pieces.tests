// The pieces under "As they'll look".
import test_tabs { css }
import ./drawings { cut_marked, numbers_at, read_slabs }
import ./pages { enter_piece, open_page, start_from }

with test_tabs

test "each finished piece shows the stone that it's cut from, and a pair's halves face each other" {
  set_time_limit(2m)
  tab = open_page()
  tab.click("Open Calacatta Oro")
  first_half = cut_marked(read_slabs(tab, "dialog"), "C1")
  for half in [1, 2] {
    cutout = "dialog li:nth-child(3) .cutout:nth-child({half})"
    expect tab.attribute(css(cutout), "viewBox")
      == "{first_half.x.to_fixed(0)} {first_half.y.to_fixed(0)} 1200 600"
    expect tab.count(css("{cutout}.turned")) == half - 1
    expect tab.attribute(css("{cutout} use"), "href") == "#marble-322"
  }
}

test "each finished piece has its letter and name, and the stone of the slab that it's drawn on" {
  tab = open_page()
  tab.click("Open Calacatta Oro")
  slabs = read_slabs(tab, "dialog")
  expect tab.texts(css("dialog .details li")) == ["A Island top", "B Counter", "C Backsplash"]
  for (mark, piece, half) in [("A", 1, 1), ("B", 2, 1), ("C1", 3, 1), ("C2", 3, 2)] {
    slab = slabs.first_where(it => it.cuts.has(mark)) else panic("{mark} isn't drawn")
    cutout = "dialog li:nth-child({piece}) .cutout:nth-child({half})"
    expect tab.attribute(css("{cutout} g"), "clip-path") == "url(#edge-{slab.label})"
    is_turned = tab.count(css("{cutout}.turned")) == 1
    expect is_turned == (slab.number() % 2 == 0)
    cut = cut_marked(slabs, mark)
    left = if is_turned { slab.width - cut.x - cut.width } else { cut.x }
    expect numbers_at(tab, cutout, "viewBox") == [left, cut.y, cut.width, cut.height]
  }
}

test "a single piece is shown with its length across, however it lies" {
  set_time_limit(2m)
  (stone, length, width, vein, stands) = each(
    ("Rosa Portogallo", 1200, 100, "Lengthwise", true),
    ("Rosa Portogallo", 600, 600, "Lengthwise", true),
    ("Rosa Portogallo", 1200, 100, "Crosswise", false),
    ("Calacatta Oro", 400, 900, "Crosswise", true),
    ("Calacatta Oro", 400, 2400, "Either way", true),
  )
  tab = open_page()
  start_from(tab, "An empty job")
  tab.type("Vein of piece 1", vein)
  enter_piece(tab, 1, "{length}", "{width}")
  tab.click("Open {stone}")
  slab = read_slabs(tab, "dialog")[0]
  cut = cut_marked([slab], "A")
  expect (cut.width, cut.height)
    == if stands { (F64(width), F64(length)) } else { (F64(length), F64(width)) }

  // It's still the stone that's under the cut.
  left = if slab.number() % 2 == 0 { slab.width - cut.x - cut.width } else { cut.x }
  (x, y) = if stands { (-cut.y - cut.height, left) } else { (left, cut.y) }
  expect numbers_at(tab, "dialog .cutout", "viewBox") == [x, y, F64(length), F64(width)]
  expect tab.count(css("dialog .cutout [transform='rotate(90)'] use")) == Int(stands)
  shown = tab.bounding_box(css("dialog .cutout"))
  expect (shown.width / F64(length) * F64(width) - shown.height).abs() < 1.0
  expect 0.08 < shown.width / F64(length) < 0.2
}

test "a mirrored pair that stands on its slabs stays joined at its long sides" {
  set_time_limit(2m)
  tab = open_page()
  start_from(tab, "An empty job")
  tab.click(css(".mirror input"))
  enter_piece(tab, 1, "1200", "100")
  tab.click("Open Rosa Portogallo")
  for half in [1, 2] {
    expect numbers_at(tab, "dialog .cutout:nth-child({half})", "viewBox")[2..] == [100.0, 1200.0]
  }
}

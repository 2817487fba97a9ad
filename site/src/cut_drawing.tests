import random
import test_tabs { BrowserTab, css }
import ./drawings { Box, box_at, expect_lawful, read_slabs }
import ./pages { enter_job, enter_piece, first_card, open_page, start_from }

with test_tabs

// Slab 322-3 has C1 at its bottom left, and slab 322-4 has A above B and C2.
fn open_layout() -> BrowserTab {
  tab = open_page()
  tab.click("Open Calacatta Oro")
  tab
}

fn cut(tab: BrowserTab, mark: Str) -> Box { box_at(tab, "dialog [data-mark={mark}] rect") }

// Points at a place on a slab, which is given in millimeters.
fn point_at(tab: BrowserTab, slab: Str, x: F64, y: F64) {
  tab.point_at(css("dialog [data-slab='{slab}'] .marks"), x, y)
}

test "a piece follows the pointer on a slab that's turned over, until it's let go" {
  set_time_limit(2m)
  tab = open_layout()
  before = cut(tab, "A")
  point_at(tab, "322-4", 2000.0, 600.0)
  tab.pointer_down()
  point_at(tab, "322-4", 1700.0, 600.0)
  tab.pointer_up()
  point_at(tab, "322-4", 1000.0, 600.0)
  after = cut(tab, "A")

  // A pixel is about five and a half millimeters.
  expect (after.x - (before.x - 300.0)).abs() < 6.0 and after.y == before.y
  expect_lawful(read_slabs(tab, "dialog"), 4.0)
  tab.click("Put the pieces back")
  expect cut(tab, "A") == before
}

test "a piece that's dragged at a crack stops short of it" {
  tab = open_layout()
  point_at(tab, "322-4", 2000.0, 600.0)
  tab.pointer_down()
  point_at(tab, "322-4", 1500.0, 600.0)

  // The crack reaches x = 779, and the saw takes 4 more.
  expect cut(tab, "A").x == 783.0
}

test "wherever a piece is dragged, the drawing keeps the rules" {
  set_time_limit(2m)
  tab = open_layout()
  before = cut(tab, "C2")
  point_at(tab, "322-3", 600.0, 1600.0)
  tab.pointer_down()
  for (x, y) in [(2200.0, 1400.0), (900.0, 1150.0), (3250.0, 30.0)] {
    point_at(tab, "322-3", x, y)
    expect_lawful(read_slabs(tab, "dialog"), 4.0)
  }

  expect cut(tab, "C2") != before
}

test "the arrow keys move a piece, and a pair's other half goes the opposite way" {
  tab = open_layout()
  tab.press_in("Move B", "shift+left")
  (first, second) = (cut(tab, "C1"), cut(tab, "C2"))
  tab.press_in("Move C1", "right")
  tab.press("right")
  expect cut(tab, "C1") == Box { ..first, x: first.x + 20.0 }
  expect cut(tab, "C2") == Box { ..second, x: second.x - 20.0 }
}

test "a touch that's interrupted puts the piece back" {
  tab = open_layout()
  before = cut(tab, "A")
  marks = css("dialog [data-slab='322-4'] .marks")
  tab.finger_down(marks, 2000.0, 600.0)
  tab.finger_move(marks, 1700.0, 600.0)
  expect cut(tab, "A").x < before.x - 290.0
  tab.cancel_touch()
  expect cut(tab, "A") == before
}

// Swipes up from the middle of a box on a slab.
fn swipe_up(tab: BrowserTab, slab: Str, from: Box) {
  (marks, x, y) = (
    css("dialog [data-slab='{slab}'] .marks"),
    from.x + from.width / 2.0,
    from.y + from.height / 2.0,
  )
  tab.finger_down(marks, x, y)
  tab.finger_move(marks, x, y - 1500.0)
  tab.finger_up()
}

test "on a phone, a swipe on bare stone scrolls to Reserve, and one on a piece drags it" {
  set_time_limit(2m)
  tab = open_page()
  tab.resize(390, 800)
  enter_job(tab, List.filled(4, (1800, 1000)))
  tab.click(css("{first_card} button"))
  slabs = read_slabs(tab, "dialog")
  expect slabs.map(slab => slab.label) == ["114-3", "114-4", "114-5", "114-6"]
  var bottom = bottom_of_reserve(tab)
  expect bottom > 800.0
  for slab in slabs[1..] {
    if bottom <= 800.0 { break }
    swipe_up(tab, slab.label, slab.remnant else panic("{slab.label} has no remnant"))
    expect bottom_of_reserve(tab) < bottom
    bottom = bottom_of_reserve(tab)
  }

  expect bottom <= 800.0 and read_slabs(tab, "dialog") == slabs
  expect tab.has_text(css("dialog .leftover"), "Leaves 6.74 m² in 4 remnants")
  expect not tab.is_visible("Put the pieces back")

  before = cut(tab, "C")
  with_c = slabs.first_where(slab => slab.cuts.has("C")) else panic("C isn't drawn")
  swipe_up(tab, with_c.label, before)
  expect cut(tab, "C").y < before.y and tab.is_visible("Put the pieces back")
}

fn bottom_of_reserve(tab: BrowserTab) -> F64 {
  box = tab.bounding_box("Reserve")
  box.y + box.height
}

test "closing in the middle of a drag leaves the shortlist as it was" {
  tab = open_layout()
  before = cut(tab, "A")
  point_at(tab, "322-4", 2000.0, 600.0)
  tab.pointer_down()
  point_at(tab, "322-4", 1700.0, 600.0)
  expect cut(tab, "A") != before
  tab.press("escape")
  tab.pointer_up()
  tab.click("Open Calacatta Oro")
  point_at(tab, "322-4", 1800.0, 600.0)
  expect cut(tab, "A") == before
}

test "a piece stays where it was dropped, when its layout is opened again" {
  set_time_limit(2m)
  tab = open_layout()
  before = cut(tab, "A")
  point_at(tab, "322-4", 2000.0, 600.0)
  tab.pointer_down()
  point_at(tab, "322-4", 1700.0, 600.0)
  tab.pointer_up()
  dropped = cut(tab, "A")
  tab.press("escape")
  tab.click("Open Calacatta Oro")
  expect dropped != before and cut(tab, "A") == dropped
}

test "letting go outside the dialog ends the drag, and leaves the dialog open" {
  tab = open_layout()
  point_at(tab, "322-4", 2000.0, 600.0)
  tab.pointer_down()
  point_at(tab, "322-4", 1700.0, -510.0)
  tab.pointer_up()
  dropped = cut(tab, "A")
  point_at(tab, "322-4", 2500.0, 600.0)
  expect dropped.y < 180.0 and cut(tab, "A") == dropped
}

test "the up and down keys move a piece the way that they point" {
  tab = open_layout()
  before = cut(tab, "A")
  tab.press_in("Move A", "up")
  expect cut(tab, "A") == Box { ..before, y: before.y - 10.0 }
  tab.press("down")
  expect cut(tab, "A") == before
}

test "the arrow keys take a piece past another that it can't slide around" {
  set_time_limit(2m)
  tab = open_page()
  start_from(tab, "An empty job")
  tab.click("Add a piece")
  for number in [1, 2] { enter_piece(tab, number, "300", "1500") }
  tab.click("Open Calacatta Oro")
  was_left = cut(tab, "A").x < cut(tab, "B").x
  for _ in 0..30 {
    tab.press_in("Move A", if was_left { "shift+right" } else { "shift+left" })
  }

  expect (cut(tab, "A").x < cut(tab, "B").x) != was_left
  expect_lawful(read_slabs(tab, "dialog"), 4.0)
}

test "the arrow keys put a piece wherever a drag of the same length does" {
  set_time_limit(2m)
  tab = open_page()
  start_from(tab, "Bathroom")
  tab.click("Open Calacatta Oro")
  slab = read_slabs(tab, "dialog")[0].label
  mark = each("B", "C", "E")
  var rng = random.new(mark[0])
  start = cut(tab, mark)
  (x, y) = (start.x + start.width / 2.0, start.y + start.height / 2.0)
  for _ in 0..3 {
    // These are hundreds of millimeters, to somewhere on the slab.
    across = rng.between(2, 31) - (x / 100.0).to_int_clamped(0, 33)
    down = rng.between(2, 18) - (y / 100.0).to_int_clamped(0, 20)
    point_at(tab, slab, x, y)
    tab.pointer_down()
    point_at(tab, slab, x + F64(across * 100), y + F64(down * 100))
    tab.pointer_up()
    dragged = cut(tab, mark)
    if dragged != start { tab.click("Put the pieces back") }

    tab.focus("Move {mark}")
    for _ in 0..across.abs() {
      tab.press(if across < 0 { "shift+left" } else { "shift+right" })
    }

    for _ in 0..down.abs() {
      tab.press(if down < 0 { "shift+up" } else { "shift+down" })
    }

    // A pixel is about five and a half millimeters.
    keyed = cut(tab, mark)
    expect (keyed.x - dragged.x).abs() < 6.0 and (keyed.y - dragged.y).abs() < 6.0
    tab.click(if keyed != start { "Put the pieces back" } else { "Customer" })
  }
}

test "a piece that was pushed against the edge comes back at the first press" {
  set_time_limit(2m)
  tab = open_layout()
  for _ in 0..3 { tab.press_in("Move A", "shift+right") }
  stopped = cut(tab, "A")
  tab.press("left")
  expect cut(tab, "A") == Box { ..stopped, x: stopped.x - 10.0 }
}

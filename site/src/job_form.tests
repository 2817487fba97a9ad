import random
import test_tabs { BrowserTab, TabStorageArea, css }
import ./pages { enter_piece, first_marks, open_page, settle, start_from }

with test_tabs

test "the total counts both halves of a pair" {
  tab = open_page()

  // 2.1 × 0.95 + 1.8 × 0.62 + 2 × 1.2 × 0.6 = 4.551
  expect tab.texts(css(".total")) == ["4 pieces to cut, 4.55 m² in all"]
  expect first_marks(tab) == ["A", "B", "C1", "C2"]
  tab.click("Mirrored pair of piece 3")
  settle()
  expect tab.texts(css(".total")) == ["3 pieces to cut, 3.83 m² in all"]
  expect first_marks(tab) == ["A", "B", "C"]
}

test "a half-filled piece says what it needs, and nothing is offered until it's finished" {
  tab = open_page()
  tab.click("Add a piece")
  expect tab.is_focused("Name of piece 4") and tab.count(css(".offer")) > 0
  enter_piece(tab, 4, "600", "")
  expect tab.is_visible("Add its width.") and tab.count(css(".offer")) == 0
  enter_piece(tab, 4, "600", "0.3")
  expect tab.is_visible("Give the width in whole millimeters, from 50 to 5000.")
  enter_piece(tab, 4, "600", "300")
  expect first_marks(tab) == ["A", "B", "C1", "C2", "D"]
}

test "a removed piece can be put back in its place" {
  tab = open_page()
  tab.click("Remove piece 2")
  settle()
  expect first_marks(tab) == ["A", "B1", "B2"]
  tab.click("Undo")
  expect tab.value("Name of piece 2") == "Counter" and tab.value("Length of piece 2") == "1800"
}

test "an empty job asks for a piece, and Undo brings the old job back" {
  tab = open_page()
  start_from(tab, "An empty job")
  expect tab.is_visible("Enter a piece's length and width to see which slabs it can be cut from.")
  tab.click("Undo")
  settle()
  expect first_marks(tab) == ["A", "B", "C1", "C2"]
}

test "the job is still there after a reload, even half typed" {
  tab = open_page()
  tab.type("Saw width", "9")
  tab.type("Vein of piece 2", "Crosswise")
  tab.type("Width of piece 1", "9")
  tab.reload()
  expect tab.texts(css("output")) == ["9 mm"] and tab.value("Width of piece 1") == "9"
  expect tab.value("Vein of piece 2") == "across"
}

test "a piece has the same letter in the form as in the drawings, past a blank row" {
  tab = open_page()
  tab.type("Name of piece 1", "")
  enter_piece(tab, 1, "", "")
  expect tab.texts(css(".letter:not(.unused)")) == ["A", "B"]
  expect tab.texts(css("li:nth-child(3) .letter")) == ["B"]
    and first_marks(tab) == ["A", "B1", "B2"]
}

test "a saved job that can't be read gives way to the opening example" {
  set_time_limit(2m)
  tab = open_page()
  start_from(tab, "Bathroom")
  tab.store(:unsent, "job", `{"rows":[],"kerf":40}`)
  tab.reload()
  settle()
  expect tab.texts(css("output")) == ["4 mm"] and first_marks(tab) == ["A", "B", "C1", "C2"]
}

test "undoing a replaced job doesn't lose the piece that was typed since" {
  set_time_limit(2m)
  tab = open_page()
  start_from(tab, "An empty job")
  enter_piece(tab, 1, "1234", "567")
  tab.click("Undo")
  expect tab.value("Length of piece 1") == "2100"
  tab.click("Undo")
  expect tab.value("Length of piece 1") == "1234"
}

test "a removed piece that a full job has no room for can still be put back" {
  set_time_limit(2m)
  tab = open_page()
  tab.click("Remove piece 2")
  for _ in 0..24 { tab.click("Add a piece") }
  tab.click("Undo")
  expect tab.is_visible("The job is full. Remove a piece to put Counter back.")
  tab.click("Remove piece 26")
  tab.click("Undo")
  expect tab.value("Name of piece 2") == "Counter"
}

fn typed_in(tab: BrowserTab) -> List<Text> {
  rows = List.filled_by(
    tab.count(css("aside ol > li")),
    index => ["Name", "Length"].map(field => tab.value("{field} of piece {index + 1}")).join(""),
  )
  rows.filter(row => row.contains("7777")).sorted()
}

// The newest toast is the first.
fn press_undo(tab: BrowserTab, place: Int) {
  tab.click(css(".toast:nth-child({place} of .toast) button", text: "Undo"))
}

test "whatever takes a typed row off the form offers an Undo that brings it back" {
  set_time_limit(2m)
  tab = open_page()
  var rng = random.new(each(1, 2)), times_saved = 0
  for turn in 0..40 {
    (before, rows) = (typed_in(tab), tab.count(css("aside ol > li")))
    var undos = tab.count(css(".toast"))
    step = if rows == 0 { 0 } else { rng.below(6) }
    match step {
      0 => tab.click("Add a piece")
      1 | 2 => {
        field = if step == 1 { "Name" } else { "Length" }
        tab.type("{field} of piece {rng.between(1, rows)}", "7777{turn}")
        continue
      }
      3 => tab.click("Remove piece {rng.between(1, rows)}")
      4 => {
        tab.click("Start from")
        tab.click(if rng.chance(0.5) { "An empty job" } else { "Dining table" })
      }
      else => {
        if undos == 0 { continue }
        press_undo(tab, rng.between(1, undos))
        undos -= 1
      }
    }

    after = typed_in(tab)
    if before.all(row => after.has(row)) { continue }
    expect tab.count(css(".toast")) == undos + 1
    press_undo(tab, 1)
    expect typed_in(tab) == before
    times_saved += 1
  }

  expect times_saved >= 5
}

test "typing in a new row leaves the others alone, though the saved job has lost its counter" {
  set_time_limit(2m)
  tab = open_page()
  tab.store(:unsent, "job", `{"rows":[{"id":0,"name":"Top","length":"900","width":"600"}]}`)
  tab.click("Add a piece")
  tab.type("Name of piece 2", "Shelf")
  expect tab.value("Name of piece 1") == "Top" and tab.value("Length of piece 1") == "900"
}

test "a row with a name and no sizes holds up the search" {
  set_time_limit(2m)
  tab = open_page()
  tab.click("Add a piece")
  for name in ["", "   "] {
    tab.type("Name of piece 4", name)
    settle()
    expect tab.is_visible("7 of 9 blocks can take this job") and tab.count(css(".problem")) == 0
  }

  tab.type("Name of piece 4", "Breakfast bar")
  for _ in 0..2 {
    settle()
    expect tab.texts(css("li:nth-child(4) :is(.letter, .problem)")) == ["D", "Add its length."]
    expect tab.count(css(".offer")) == 0
    tab.reload()
  }

  enter_piece(tab, 4, "1500", "400")
  expect tab.texts(css(".total")) == ["5 pieces to cut, 5.15 m² in all"]
  expect first_marks(tab) == ["A", "B", "C1", "C2", "D"]
}

const unread = "The saved job couldn't be read"
const cut_short = `{"rows":[{"id":0,"name":"Hearth","length":"1500","wid`

test "the form says that the saved job couldn't be read, until the job is changed" {
  set_time_limit(2m)
  tab = open_page()
  expect not tab.is_visible(unread)
  tab.store(each(TabStorageArea.unsent, TabStorageArea.local), "job", cut_short)
  tab.reload()
  expect tab.is_visible(unread) and tab.value("Name of piece 1") == "Island top"
  tab.type("Length of piece 1", "2000")
  expect not tab.is_visible(unread)
  tab.reload()
  expect not tab.is_visible(unread) and tab.value("Length of piece 1") == "2000"
}

test "the notice outlasts a reload and an earlier version's job, but not a change of any kind" {
  set_time_limit(2m)
  tab = open_page()
  tab.store(:local, "job", `{"rows":[{"id":0,"length":"900","width":"600"}],"next_id":1}`)
  for change in 0..5 {
    tab.store(:unsent, "job", cut_short)
    tab.reload()
    expect tab.is_visible(unread) and tab.value("Length of piece 1") == "900"
    match change {
      0 => tab.type("Saw width", "5")
      1 => tab.click("Add a piece")
      2 => tab.click("Remove piece 1")
      3 => start_from(tab, "An empty job")
      else => {
        tab.set_storage_full(true)
        tab.type("Name of piece 1", "Hearth")
      }
    }

    expect not tab.is_visible(unread)
  }
}

import json
import test_tabs { BrowserTab, css }
import ./draft { Draft, Row, most_rows }
import ./drawings { expect_lawful, read_slabs }
import ./pages { first_card, open_page, reserve_for, settle, show }

with test_tabs

test "the longest job that the form takes is laid out by the rules" {
  set_time_limit(2m)
  var longest = Draft {}
  longest.replace_rows(List.filled_by(most_rows, n => Row {
    id: 0,
    length: "{400 + n * 37}",
    width: "{200 + n * 113 % 450}",
    vein: :either,
    is_mirrored: n % 4 == 0,
  }))

  tab = open_page()
  tab.store(:unsent, "job", json.encode(longest))
  settle()
  expect tab.is_disabled("Add a piece")
  slabs = read_slabs(tab, first_card)
  expect slabs.sum(slab => slab.cuts.size) == 26 + 7
  expect_lawful(slabs, 4.0)
}

test "each screen fits a phone" {
  tab = open_page()
  tab.resize(360, 740)
  for screen in ["Reserved", "The yard", "Shortlist"] {
    show(tab, screen)
    expect not tab.overflows_horizontally(css("html"))
  }

  tab.click("Open Calacatta Oro")
  expect not tab.overflows_horizontally(css("dialog"))
}

test "no clicking or typing at random breaks the page" {
  set_time_limit(2m)
  open_page().run_random_steps(80)
}

// Opens the page, and does each kind of work that it saves.
fn open_used_page() -> BrowserTab {
  tab = open_page()
  tab.type("Name of piece 1", "Hearth")
  settle()
  tab.click("Open Calacatta Oro")
  tab.press_in("Move A", "shift+left")
  reserve_for(tab, "Ada")
  tab
}

test "whatever the page has saved, it says so for as long as that can't be read" {
  set_time_limit(2m)
  tab = open_used_page()
  keys = tab.stored_keys(:unsent)
  expect keys.size >= 3
  for key in keys {
    sound = tab.stored(:unsent, key) else panic("{key} was listed")
    for text in [sound.first_bytes(sound.size / 2), "", "7", sound] {
      tab.store(:unsent, key, text)
      expect (key, tab.has_text(css("body"), "be read")) == (key, text != sound)
    }
  }
}

// The scripts in test/ show that this area does outlast one.
test "all that the page saves is in the area that outlasts a crash" {
  set_time_limit(2m)
  tab = open_used_page()
  expect tab.stored_keys(:unsent).sorted() == ["arrangements", "job", "reservations"]
  expect tab.stored_keys(:local).is_empty()
}

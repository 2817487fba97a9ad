// Saved reservations that can't be read, and going on with those that can.
import json
import random
import test_tabs { BrowserTab, css }
import ./pages {
  answer, ask_to_recover, cut_short_ledger, damage, is_offered, open_page, reserve_calacatta,
  reserve_for, save_failed, saved_text, settle, show_reserved, start_from, store_ledger, unreadable,
}

with test_tabs

const warning = "Giving up a cut job may put sawn stone on sale."

// Reserves for Ada, and gives the saved text with one of Okafor's slabs made unreadable.
fn damaged_text(tab: BrowserTab) -> Text {
  reserve_calacatta(tab, "Ada")
  saved_text(tab).replace(`{"block":351,"number":5}`, `{"block":351}`)
}

test "nothing is offered while it isn't clear which slabs are reserved" {
  set_time_limit(2m)
  tab = open_page()
  damaged = damaged_text(tab)
  sound = saved_text(tab)
  store_ledger(tab, damaged)
  always(
    () => tab.count(css(".offer, .verdict")) == 0,
    () => {
      tab.reload()
      start_from(tab, "Bathroom")
    },
  )
  expect tab.is_visible(unreadable) and saved_text(tab) == damaged

  store_ledger(tab, sound)
  settle()
  expect not tab.is_visible(unreadable) and tab.count(css(".offer")) > 0
}

test "a reserved slab doesn't go back on sale when a digit of its block is lost" {
  set_time_limit(2m)
  tab = open_page()
  reserve_calacatta(tab, "Ada")
  damage(tab, `{"block":322,"number":3}`, `{"block":32,"number":3}`)
  expect tab.is_visible(unreadable) and tab.count(css(".offer")) == 0
}

test "unreadable reservations are given up only after a yes, and the rest are kept" {
  set_time_limit(2m)
  tab = open_page()
  damaged = damaged_text(tab)
  store_ledger(tab, damaged)
  tab.click("See which can be kept")
  expect tab.is_visible(
    "Still reserved: Hotel Miramare (Block 203, slabs 6 and 7); Studio Bianchi (Block 218, slab 2);"
      + " Ada (Block 322, slabs 3 and 4).\nGiven up: Okafor Kitchens (Block 351, slabs 4 and ?)."
      + "\n{warning}"
  )
  tab.press("escape")
  expect tab.is_visible(unreadable) and saved_text(tab) == damaged

  tab.click("See which can be kept")
  answer(tab, "Put them on sale")
  tab.reload()
  settle()
  expect not is_offered(tab, "322-3") and is_offered(tab, "322-1")
  show_reserved(tab)
  expect tab.texts(css(".hold h2")) == ["Ada", "Studio Bianchi", "Hotel Miramare"]
  expect tab.stored(:unsent, "reservations.unread") == damaged
}

test "if nothing at all can be read, the yard's opening reservations are the ones kept" {
  tab = open_page()
  store_ledger(tab, cut_short_ledger)
  tab.click("See which can be kept")
  answer(tab, "Put them on sale")
  show_reserved(tab)
  expect tab.texts(css(".hold h2")) == ["Okafor Kitchens", "Studio Bianchi", "Hotel Miramare"]
}

test "a recovery that can't be saved says so once, changes nothing, and can be tried again" {
  set_time_limit(2m)
  tab = open_page()
  store_ledger(tab, cut_short_ledger)
  tab.set_storage_full(true)
  tab.click("See which can be kept")
  expect tab.is_visible("Put all the other slabs back on sale?")
  answer(tab, "Put them on sale")
  expect tab.count(css(".toast")) == 1 and tab.is_visible(save_failed)
  expect tab.is_visible(unreadable) and saved_text(tab) == cut_short_ledger

  tab.set_storage_full(false)
  tab.click("See which can be kept")
  answer(tab, "Put them on sale")
  show_reserved(tab)
  expect tab.texts(css(".hold h2")) == ["Okafor Kitchens", "Studio Bianchi", "Hotel Miramare"]
  expect tab.stored(:unsent, "reservations.unread") == cut_short_ledger
}

test "a yes doesn't replace reservations that another tab has changed meanwhile" {
  set_time_limit(2m)
  tab = open_page()
  damaged = damaged_text(tab)
  sound = saved_text(tab)
  store_ledger(tab, damaged)
  tab.click("See which can be kept")
  store_ledger(tab, sound, is_heard: false)
  answer(tab, "Put them on sale")
  expect saved_text(tab) == sound
  expect tab.is_visible(save_failed)
}

test "a tab that hasn't heard of the damage doesn't save over it" {
  set_time_limit(2m)
  tab = open_page()
  damaged = damaged_text(tab)
  settle()
  step = each("reserve", "release", "undo")
  if step == "reserve" { tab.click("Open Nero Marquina") } else { show_reserved(tab) }
  if step == "undo" { tab.click("Release for Ada") }
  store_ledger(tab, damaged, is_heard: false)
  match step {
    "reserve" => reserve_for(tab, "Ben")
    "release" => tab.click("Release for Ada")
    else => tab.click("Undo")
  }

  expect tab.is_visible(unreadable) and saved_text(tab) == damaged
}

test "recovery says who loses their reservation" {
  set_time_limit(2m)
  tab = open_page()
  damaged = `{"holds":[{"customer":"Ada","slabs":[{"block":322,"number":3}]},`
    + `{"customer":"Ben","slabs":[{"block":322,"number":3},{"block":322,"number":4}]},`
    + `{"customer":"Cy","slabs":[{"block":32,"number":3}]},7]}`
  expect ask_to_recover(tab, damaged)
    == "Still reserved: Ada (Block 322, slab 3). "
      + "Given up: Ben (Block 322, slabs 3 and 4); Cy (Block 32, slab 3); 1 more that can't be read."
      + " {warning}"
  answer(tab, "Put them on sale")
  show_reserved(tab)
  expect tab.texts(css(".hold hgroup")) == ["Ada Calacatta Oro Block 322, slab 3"]
}

test "recovery says that every reservation is given up, if no list can be found" {
  set_time_limit(2m)
  expect ask_to_recover(open_page(), each(cut_short_ledger, `{"holds":7}`, "[]"))
    == "No list of reservations was found. Every reservation made in this browser is given up. "
      + "So is every cut job. The opening three are kept: Hotel Miramare (Block 203, slabs 6 and 7); "
      + "Studio Bianchi (Block 218, slab 2); Okafor Kitchens (Block 351, slabs 4 and 5). {warning}"
}

test "recovery keeps, lists and counts cut jobs too" {
  set_time_limit(2m)
  tab = open_page()
  ada = `{"customer":"Ada","slabs":[{"block":114,"number":1,"leaves":null}],"cut":true}`
  cy = `{"customer":"Cy","slabs":[{"block":114,"number":2,"remnant":1}]}`
  lost: List<Text> = [
    `{"customer":7,"slabs":[{"block":114,"number":2,"leaves":null}]}`,
    `{"customer":"Dan","slabs":[{"block":114,"number":3},{"block":114,"number":4,"remnant":[]}],"cut":true}`,
    `{"customer":"Eve","slabs":[{"block":114,"number":1}]}`,
    `{"cut":true}`,
  ]
  expect ask_to_recover(tab, `{"holds":[` + "{ada},{lost.join(",")},{cy}" + `]}`)
    == "Still reserved: Cy (Block 114, remnant 114-2R1). Still cut: Ada (Block 114, slab 1). "
      + "Given up: An unknown customer (Block 114, slab 2, already cut); "
      + "Dan (Block 114, slab 3 with remnant 114-4R?, already cut); Eve (Block 114, slab 1); "
      + "1 more that can't be read. {warning}"
  answer(tab, "Put them on sale")
  expect saved_text(tab) == `{"holds":[` + "{ada},{cy}" + `]}`
}

// What may be saved as a hold's slabs, and as much of that as a person could read.
const saved_slabs: List<(Text, Text?)> = [
  (`[{"block":114,"number":1}]`, "Block 114, slab 1"),
  (`[{"block":114,"number":1},{"block":114,"number":2}]`, "Block 114, slabs 1 and 2"),
  (`[{"block":114,"number":9}]`, "Block 114, slab 9"),
  (
    `[{"block":114,"number":3},{"block":127,"number":5}]`,
    "Block 114, slab 3, and block 127, slab 5",
  ),
  (`[{"block":114,"number":4},{"block":114}]`, "Block 114, slabs 4 and ?"),
  (`[{"block":null,"number":5}]`, "Block ?, slab 5"),
  (`[7,{"block":"114","number":"6"}]`, "Block 114, slab 6"),
  (`[{}]`, none),
  (`[]`, none),
  (`"lost"`, none),
]

test "however the holds are damaged, each one that a yes gives up was listed or counted" {
  set_time_limit(2m)
  tab = open_page()
  var rng = random.new(4), times_kept = 0
  for _ in 0..25 {
    // Each is a customer, if that can be read, and a choice of slabs.
    holds = List.filled_by(rng.between(1, 7), n => {
      customer: Text? = if rng.chance(0.7) { "Name{n}" } else { none }
      (customer, saved_slabs[rng.below(saved_slabs.size)])
    })

    entries = holds.map(
      ((customer, slabs)) => `{"customer":` + json.encode(customer) + `,"slabs":` + slabs.0 + `}`
    )
    question = ask_to_recover(tab, `{"holds":[null,` + entries.join(",") + `]}`)
    answer(tab, "Put them on sale")

    var listed = List<Text>(), counted = 1
    for (customer, slabs) in holds {
      if customer is some(name) and saved_text(tab).contains(name) {
        times_kept += 1
      } else if customer is none and slabs.1 is none {
        counted += 1
      } else {
        listed.push("{customer else "An unknown customer"} ({slabs.1 else "slabs unknown"})")
      }
    }

    listed.push("{counted}{if listed.is_empty() { "" } else { " more" }} that can't be read")
    expect question.cut_text("Given up: ").1 == "{listed.join("; ")}. {warning}"
  }

  expect times_kept >= 5
}

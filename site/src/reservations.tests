import json
import random
import test_tabs { BrowserTab, css, open_blank_tab }
import ./drawings { read_slabs }
import ./pages {
  answer, damage, enter_piece, open_page, reserve_calacatta, reserve_for, reserved_count,
  save_failed, saved_text, settle, show_reserved, start_from, store_ledger, unreadable,
}

with test_tabs

fn is_offered(tab: BrowserTab, slab: Str) -> Bool {
  tab.count(css(".offer [data-slab='{slab}']")) > 0
}

test "reserved slabs leave the shortlist at once, and stay off it after a reload" {
  set_time_limit(2m)
  tab = open_page()
  expect is_offered(tab, "322-3") and is_offered(tab, "322-4")
  reserve_calacatta(tab, " Ada ")
  expect tab.is_visible("Block 322, slabs 3 and 4: reserved for Ada.")
    and tab.count(css("dialog")) == 0
  always(
    () => not is_offered(tab, "322-3") and not is_offered(tab, "322-4"),
    () => {
      settle()
      tab.reload()
      settle()
    },
  )
  expect is_offered(tab, "322-1")
  tab.click("The yard")
  expect tab.texts(css("[data-block='322'] .verdict"))[..4]
    == ["Fits the job", "Fits the job", "Reserved for Ada", "Reserved for Ada"]
}

test "the slabs that start out reserved aren't offered, even for the smallest job" {
  set_time_limit(2m)
  tab = open_page()
  start_from(tab, "An empty job")
  enter_piece(tab, 1, "100", "100")
  tab.click("Open Emperador")
  expect tab.texts(css("dialog .segmented button")).sorted() == ["351-3", "351-6", "351-7", "351-8"]
}

test "a reservation needs a name" {
  tab = open_page()
  reserve_calacatta(tab, "  ")
  expect tab.is_visible("Say who the slabs are for.") and tab.is_focused("Customer")
  expect reserved_count(tab) == "3"
}

test "the cut ticket keeps the layout as it was adjusted, though the job has changed" {
  set_time_limit(2m)
  tab = open_page()
  tab.click("Open Calacatta Oro")
  searched = read_slabs(tab, "dialog")
  tab.press_in("Move A", "shift+left")
  adjusted = read_slabs(tab, "dialog")
  expect adjusted != searched
  tab.type("Customer", "Ada")
  tab.press("enter")
  start_from(tab, "Bathroom")
  tab.reload()
  show_reserved(tab)
  tab.click("Cut ticket for Ada")
  expect read_slabs(tab, "dialog") == adjusted and tab.is_visible("Reserved for Ada")
}

test "two tabs can't reserve the same slab" {
  set_time_limit(2m)
  (first, second) = (open_page(), open_page())
  second.click("Open Calacatta Oro")
  second.click("322-4 + 322-5")
  second.type("Customer", "Ben")
  reserve_calacatta(first, "Ada")
  settle()
  expect second.is_visible("No longer on offer") and second.count(css("dialog .easel")) == 0
  second.click("Back to the shortlist")
  show_reserved(second)
  expect second.texts(css(".hold h2"))
    == ["Ada", "Okafor Kitchens", "Studio Bianchi", "Hotel Miramare"]
}

test "a release puts slabs back on offer, and can't be undone once they're taken again" {
  set_time_limit(2m)
  tab = open_page()
  reserve_calacatta(tab, "Ada")
  show_reserved(tab)
  tab.click("Release for Ada")
  tab.click("Undo")
  expect tab.texts(css(".hold p"))[..2] == ["Calacatta Oro", "Block 322, slabs 3 and 4"]
  tab.click("Release for Ada")
  tab.click("Shortlist")
  settle()
  expect is_offered(tab, "322-3")
  reserve_calacatta(tab, "Ben")
  tab.click("Undo")
  expect tab.is_visible("That can't be undone, since a slab has been reserved again.")
  show_reserved(tab)
  expect tab.texts(css(".hold h2"))[..2] == ["Ben", "Okafor Kitchens"]
}

test "a saved layout that breaks a rule or can't be read isn't drawn, but its slabs stay reserved" {
  set_time_limit(2m)
  (sound, damaged) = each(
    (`"kerf":4`, `"kerf":12`),
    (`"kerf":4`, `"kerf":40`),
    (`"left":71`, `"left":-9223372036854775807`),
  )
  tab = open_page()
  reserve_calacatta(tab, "Ada")
  damage(tab, sound, damaged)
  tab.reload()
  settle()
  expect not is_offered(tab, "322-3") and is_offered(tab, "322-1")
  show_reserved(tab)
  expect tab.count(css(".hold")) == 4 and tab.count(css(".hold .cut")) == 0
  expect tab.texts(css(".hold .problem"))
    == ["Its cut ticket is damaged. The slabs are still reserved."]

  // The next save loses neither the hold nor what's left of its layout.
  tab.click("Release for Studio Bianchi")
  tab.reload()
  show_reserved(tab)
  expect tab.texts(css(".hold h2")) == ["Ada", "Okafor Kitchens", "Hotel Miramare"]
  expect tab.count(css(".hold .problem")) == 1 and saved_text(tab).contains(damaged)
  tab.click("Release for Ada")
  expect tab.texts(css(".hold h2")) == ["Okafor Kitchens", "Hotel Miramare"]
}

const warning = "Giving up a cut job may put sawn stone on sale."

// Reserves for Ada, and gives the saved text with one of Okafor's slabs made unreadable.
fn damaged_text(tab: BrowserTab) -> Text {
  reserve_calacatta(tab, "Ada")
  saved_text(tab).replace(`{"block":351,"number":5}`, `{"block":351}`)
}

test "nothing is offered while it isn't clear which slabs are reserved" {
  set_time_limit(2m)
  tab = open_page()
  damaged = damaged_text(tab)
  sound = saved_text(tab)
  store_ledger(tab, damaged)
  always(
    () => tab.count(css(".offer, .verdict")) == 0,
    () => {
      tab.reload()
      start_from(tab, "Bathroom")
    },
  )
  expect tab.is_visible(unreadable) and saved_text(tab) == damaged

  store_ledger(tab, sound)
  settle()
  expect not tab.is_visible(unreadable) and tab.count(css(".offer")) > 0
}

test "a reserved slab doesn't go back on sale when a digit of its block is lost" {
  set_time_limit(2m)
  tab = open_page()
  reserve_calacatta(tab, "Ada")
  damage(tab, `{"block":322,"number":3}`, `{"block":32,"number":3}`)
  expect tab.is_visible(unreadable) and tab.count(css(".offer")) == 0
}

test "unreadable reservations are given up only after a yes, and the rest are kept" {
  set_time_limit(2m)
  tab = open_page()
  damaged = damaged_text(tab)
  store_ledger(tab, damaged)
  tab.click("See which can be kept")
  expect tab.is_visible(
    "Still reserved: Hotel Miramare (Block 203, slabs 6 and 7); Studio Bianchi (Block 218, slab 2);"
      + " Ada (Block 322, slabs 3 and 4).\nGiven up: Okafor Kitchens (Block 351, slabs 4 and ?)."
      + "\n{warning}"
  )
  tab.press("escape")
  expect tab.is_visible(unreadable) and saved_text(tab) == damaged

  tab.click("See which can be kept")
  answer(tab, "Put them on sale")
  tab.reload()
  settle()
  expect not is_offered(tab, "322-3") and is_offered(tab, "322-1")
  show_reserved(tab)
  expect tab.texts(css(".hold h2")) == ["Ada", "Studio Bianchi", "Hotel Miramare"]
  expect tab.stored(:unsent, "reservations.unread") == damaged
}

test "if nothing at all can be read, the yard's opening reservations are the ones kept" {
  tab = open_page()
  store_ledger(tab, `{"holds":[{"cust`)
  tab.click("See which can be kept")
  answer(tab, "Put them on sale")
  show_reserved(tab)
  expect tab.texts(css(".hold h2")) == ["Okafor Kitchens", "Studio Bianchi", "Hotel Miramare"]
}

test "a yes doesn't replace reservations that another tab has changed meanwhile" {
  set_time_limit(2m)
  tab = open_page()
  damaged = damaged_text(tab)
  sound = saved_text(tab)
  store_ledger(tab, damaged)
  tab.click("See which can be kept")
  store_ledger(tab, sound, is_heard: false)
  answer(tab, "Put them on sale")
  expect saved_text(tab) == sound
  expect tab.is_visible(save_failed)
}

test "a tab that hasn't heard of the damage doesn't save over it" {
  set_time_limit(2m)
  tab = open_page()
  damaged = damaged_text(tab)
  settle()
  step = each("reserve", "release", "undo")
  if step == "reserve" { tab.click("Open Nero Marquina") } else { show_reserved(tab) }
  if step == "undo" { tab.click("Release for Ada") }
  store_ledger(tab, damaged, is_heard: false)
  match step {
    "reserve" => reserve_for(tab, "Ben")
    "release" => tab.click("Release for Ada")
    else => tab.click("Undo")
  }

  expect tab.is_visible(unreadable) and saved_text(tab) == damaged
}

test "a tab that hasn't heard of a reservation can't reserve the same slab" {
  set_time_limit(2m)
  tab = open_page()
  reserve_calacatta(tab, "Ada")
  with_ada = saved_text(tab)
  store_ledger(tab, none)
  settle()
  tab.click("Open Calacatta Oro")
  store_ledger(tab, with_ada, is_heard: false)
  reserve_for(tab, "Ben")
  expect tab.is_visible("No longer on offer") and saved_text(tab) == with_ada
}

test "a tab that hasn't heard of a new customer can't release their slabs" {
  tab = open_page()
  show_reserved(tab)
  tab.click("Release for Hotel Miramare")
  with_ben = saved_text(tab).replace("Studio Bianchi", "Ben")
  store_ledger(tab, with_ben, is_heard: false)
  tab.click("Release for Studio Bianchi")
  expect saved_text(tab) == with_ben and tab.texts(css(".hold h2")) == ["Okafor Kitchens", "Ben"]
  expect tab.is_visible("Released Hotel Miramare. Block 203, slabs 6 and 7: back on sale.")
  expect not tab.is_visible("Released Studio Bianchi. Block 218, slab 2: back on sale.")
}

test "a reservation that can't be saved isn't made, and its tab still hears the others" {
  set_time_limit(2m)
  (full, other) = (open_page(), open_page())
  full.set_storage_full(true)
  reserve_calacatta(full, "Ada")
  expect full.texts(css(".toast")).size == 1 and full.is_visible(save_failed)
  expect full.value("Customer") == "Ada" and reserved_count(full) == "3"

  full.set_storage_full(false)
  reserve_calacatta(other, "Ben")
  settle()
  expect full.is_visible("No longer on offer") and not is_offered(full, "322-3")
}

test "a release that can't be saved leaves the slabs reserved" {
  tab = open_page()
  show_reserved(tab)
  tab.set_storage_full(true)
  tab.click("Release for Studio Bianchi")
  expect tab.texts(css(".toast")).size == 1 and tab.is_visible(save_failed)
  expect tab.texts(css(".hold h2")) == ["Okafor Kitchens", "Studio Bianchi", "Hotel Miramare"]
}

test "a release whose Undo can't be saved can still be undone" {
  set_time_limit(2m)
  tab = open_page()
  show_reserved(tab)
  tab.click("Release for Studio Bianchi")
  tab.set_storage_full(true)
  tab.click("Undo")
  expect tab.is_visible(save_failed) and tab.count(css(".hold")) == 2
  tab.set_storage_full(false)
  tab.click("Undo")
  expect tab.texts(css(".hold h2")) == ["Studio Bianchi", "Okafor Kitchens", "Hotel Miramare"]
}

test "with every hold released, the list says how to make one" {
  tab = open_page()
  show_reserved(tab)
  for name in ["Hotel Miramare", "Studio Bianchi", "Okafor Kitchens"] {
    tab.click("Release for {name}")
  }

  expect tab.is_visible("Nothing is reserved. Open a layout on the shortlist to reserve its slabs.")
}

test "slabs that were reserved during the search are searched once they're released" {
  tab = open_page()
  start_from(tab, "An empty job")
  enter_piece(tab, 1, "100", "100")
  show_reserved(tab)
  tab.click("Release for Okafor Kitchens")
  tab.click("The yard")
  settle()
  expect tab.texts(css("[data-block='351'] .verdict")) == List<Text>.filled(6, "Fits the job")
}

// The page used to save in `:local`.
fn open_after_upgrade(saved: Str) -> BrowserTab {
  tab = open_blank_tab()
  tab.store(:local, "reservations", saved)
  tab.store(:local, "job", `{"rows":[{"id":0,"length":"900","width":"600"}],"next_id":1}`)
  tab.visit("/")
  settle()
  tab
}

const earlier_text = `{"holds":[{"customer":"Eve","slabs":[{"block":114,"number":1}]}]}`

test "the reservations and the job that an earlier version saved are carried over" {
  set_time_limit(2m)
  tab = open_after_upgrade(earlier_text)
  expect reserved_count(tab) == "1"
  reserve_calacatta(tab, "Ada")
  tab.type("Width of piece 1", "650")
  tab.reload()
  expect tab.value("Length of piece 1") == "900" and tab.value("Width of piece 1") == "650"
  show_reserved(tab)
  expect tab.texts(css(".hold h2")) == ["Ada", "Eve"]

  // The earlier text doesn't bring a hold back, even once the last has been released.
  tab.click("Release for Eve")
  tab.click("Release for Ada")
  tab.reload()
  expect reserved_count(tab) == "0"
}

test "an earlier version's reservations that can't be read are given up only after a yes" {
  set_time_limit(2m)
  tab = open_after_upgrade(earlier_text.replace(`]}]}`, `]},{}]}`))
  expect tab.is_visible(unreadable)
  tab.click("See which can be kept")
  answer(tab, "Put them on sale")
  show_reserved(tab)
  expect tab.texts(css(".hold h2")) == ["Eve"]
}

// Saves text that can't be read, and gives the question that recovering it asks.
fn question_about(tab: BrowserTab, damaged: Str) -> Text {
  store_ledger(tab, damaged)
  tab.click("See which can be kept")
  tab.texts(css("dialog p")).join(" ")
}

test "recovery says who loses their reservation" {
  set_time_limit(2m)
  tab = open_page()
  damaged = `{"holds":[{"customer":"Ada","slabs":[{"block":322,"number":3}]},`
    + `{"customer":"Ben","slabs":[{"block":322,"number":3},{"block":322,"number":4}]},`
    + `{"customer":"Cy","slabs":[{"block":32,"number":3}]},7]}`
  expect question_about(tab, damaged)
    == "Still reserved: Ada (Block 322, slab 3). "
      + "Given up: Ben (Block 322, slabs 3 and 4); Cy (Block 32, slab 3); 1 more that can't be read."
      + " {warning}"
  answer(tab, "Put them on sale")
  show_reserved(tab)
  expect tab.texts(css(".hold hgroup")) == ["Ada Calacatta Oro Block 322, slab 3"]
}

test "recovery says that every reservation is given up, if no list can be found" {
  set_time_limit(2m)
  expect question_about(open_page(), each(`{"holds":[{"cust`, `{"holds":7}`, "[]"))
    == "No list of reservations was found. Every reservation made in this browser is given up. "
      + "So is every cut job. The opening three are kept: Hotel Miramare (Block 203, slabs 6 and 7); "
      + "Studio Bianchi (Block 218, slab 2); Okafor Kitchens (Block 351, slabs 4 and 5). {warning}"
}

test "recovery keeps, lists and counts cut jobs too" {
  set_time_limit(2m)
  tab = open_page()
  ada = `{"customer":"Ada","slabs":[{"block":114,"number":1,"leaves":null}],"cut":true}`
  cy = `{"customer":"Cy","slabs":[{"block":114,"number":2,"remnant":1}]}`
  lost: List<Text> = [
    `{"customer":7,"slabs":[{"block":114,"number":2,"leaves":null}]}`,
    `{"customer":"Dan","slabs":[{"block":114,"number":3},{"block":114,"number":4,"remnant":[]}],"cut":true}`,
    `{"customer":"Eve","slabs":[{"block":114,"number":1}]}`,
    `{"cut":true}`,
  ]
  expect question_about(tab, `{"holds":[` + "{ada},{lost.join(",")},{cy}" + `]}`)
    == "Still reserved: Cy (Block 114, remnant 114-2R1). Still cut: Ada (Block 114, slab 1). "
      + "Given up: An unknown customer (Block 114, slab 2, already cut); "
      + "Dan (Block 114, slab 3 with remnant 114-4R?, already cut); Eve (Block 114, slab 1); "
      + "1 more that can't be read. {warning}"
  answer(tab, "Put them on sale")
  expect saved_text(tab) == `{"holds":[` + "{ada},{cy}" + `]}`
}

// What may be saved as a hold's slabs, and as much of that as a person could read.
const saved_slabs: List<(Text, Text?)> = [
  (`[{"block":114,"number":1}]`, "Block 114, slab 1"),
  (`[{"block":114,"number":1},{"block":114,"number":2}]`, "Block 114, slabs 1 and 2"),
  (`[{"block":114,"number":9}]`, "Block 114, slab 9"),
  (
    `[{"block":114,"number":3},{"block":127,"number":5}]`,
    "Block 114, slab 3, and block 127, slab 5",
  ),
  (`[{"block":114,"number":4},{"block":114}]`, "Block 114, slabs 4 and ?"),
  (`[{"block":null,"number":5}]`, "Block ?, slab 5"),
  (`[7,{"block":"114","number":"6"}]`, "Block 114, slab 6"),
  (`[{}]`, none),
  (`[]`, none),
  (`"lost"`, none),
]

test "however the holds are damaged, each one that a yes gives up was listed or counted" {
  set_time_limit(2m)
  tab = open_page()
  var rng = random.new(4), times_kept = 0
  for _ in 0..25 {
    // Each is a customer, if that can be read, and a choice of slabs.
    holds = List.filled_by(rng.between(1, 7), n => {
      customer: Text? = if rng.chance(0.7) { "Name{n}" } else { none }
      (customer, saved_slabs[rng.below(saved_slabs.size)])
    })

    entries = holds.map(
      ((customer, slabs)) => `{"customer":` + json.encode(customer) + `,"slabs":` + slabs.0 + `}`
    )
    question = question_about(tab, `{"holds":[null,` + entries.join(",") + `]}`)
    answer(tab, "Put them on sale")

    var listed = List<Text>(), counted = 1
    for (customer, slabs) in holds {
      if customer is some(name) and saved_text(tab).contains(name) {
        times_kept += 1
      } else if customer is none and slabs.1 is none {
        counted += 1
      } else {
        listed.push("{customer else "An unknown customer"} ({slabs.1 else "slabs unknown"})")
      }
    }

    listed.push("{counted}{if listed.is_empty() { "" } else { " more" }} that can't be read")
    expect question.cut_text("Given up: ").1 == "{listed.join("; ")}. {warning}"
  }

  expect times_kept >= 5
}

const with_deposit = `{"customer":"Ada","slabs":[{"block":114,"number":1}],"deposit":500}`

fn has_later_fields(tab: BrowserTab) -> Bool {
  saved_text(tab).contains(with_deposit) and saved_text(tab).ends_with(`],"yard":"North"}`)
}

test "what a later version saved outlasts reserving, releasing, Undo and recovery" {
  set_time_limit(2m)
  tab = open_page()
  store_ledger(tab, `{"holds":[` + with_deposit + `],"yard":"North"}`)
  settle()
  reserve_calacatta(tab, "Ben")
  expect saved_text(tab).contains("Ben") and has_later_fields(tab)
  show_reserved(tab)
  tab.click("Release for Ada")
  expect not saved_text(tab).contains("Ada")
  tab.click("Undo")
  expect has_later_fields(tab)

  _ = question_about(tab, saved_text(tab).replace(`"Ben"`, `7`))
  answer(tab, "Put them on sale")
  expect reserved_count(tab) == "1" and has_later_fields(tab)
}

// Names and values that a reader could mistake for its own, drop or round.
const later_fields: List<Text> = [
  `"rest":{"holds":[]}`,
  `"__proto__":{"paid":true}`,
  `"paid_on":null`,
  `"":""`,
  `"order":12345678901234567890123`,
  `"deposit":500.10`,
  `"huge":1e999`,
  `"notes":["é \"x\"\n",{"b":[],"a":false}]`,
]

test "no save drops or changes an unknown field, whatever it holds and wherever it is" {
  set_time_limit(2m)
  tab = open_page()
  for field in later_fields {
    // Ada's layout can't be read, so her hold is also rewritten as it's set aside.
    slabs = `"slabs":[{"block":114,"number":1,` + field + `}]`
    (ada, ben) = (
      `{"customer":"Ada",` + slabs + `,"layout":7,` + field + `}`,
      `{"customer":"Ben","slabs":[{"block":114,"number":2}],` + field + `}`,
    )
    (kept_ada, top) = (ada.replace(`"layout"`, `"unread_layout"`), `],` + field + `}`)

    _ = question_about(tab, `{"holds":[` + [ada, "7", ben].join(",") + top)
    answer(tab, "Put them on sale")
    expect saved_text(tab) == `{"holds":[` + "{kept_ada},{ben}{top}"
    show_reserved(tab)
    tab.click("Release for Ada")
    expect saved_text(tab) == `{"holds":[` + "{ben}{top}"
    tab.click("Undo")
    expect saved_text(tab) == `{"holds":[` + "{ben},{kept_ada}{top}"

    // The top is kept even if it has no list.
    _ = question_about(tab, `{"holds":null,` + field + `}`)
    answer(tab, "Put them on sale")
    expect saved_text(tab).contains("Hotel Miramare") and saved_text(tab).ends_with(top)
  }
}

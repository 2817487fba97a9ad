// The fields that a later version of the page saved, which this one has to keep.
import test_tabs { BrowserTab }
import ./pages {
  answer, ask_to_recover, mark_as_cut, open_page, reserve_calacatta, reserved_count, saved_text,
  settle, show_reserved, store_ledger,
}

with test_tabs

const with_deposit = `{"customer":"Ada","slabs":[{"block":114,"number":1}],"deposit":500}`

fn has_later_fields(tab: BrowserTab) -> Bool {
  saved_text(tab).contains(with_deposit) and saved_text(tab).ends_with(`],"yard":"North"}`)
}

test "what a later version saved outlasts reserving, releasing, Undo and recovery" {
  set_time_limit(2m)
  tab = open_page()
  store_ledger(tab, `{"holds":[` + with_deposit + `],"yard":"North"}`)
  settle()
  reserve_calacatta(tab, "Ben")
  expect saved_text(tab).contains("Ben") and has_later_fields(tab)
  show_reserved(tab)
  tab.click("Release for Ada")
  expect not saved_text(tab).contains("Ada")
  tab.click("Undo")
  expect has_later_fields(tab)

  _ = ask_to_recover(tab, saved_text(tab).replace(`"Ben"`, `7`))
  answer(tab, "Put them on sale")
  expect reserved_count(tab) == "1" and has_later_fields(tab)
}

test "a cut keeps the fields that a later version saved" {
  set_time_limit(2m)
  tab = open_page()
  store_ledger(
    tab,
    `{"holds":[{"customer":"Ada","slabs":[{"block":114,"number":1,"bay":2}],"paid":5}],"yard":"N"}`,
  )
  mark_as_cut(tab, "Ada")
  expect saved_text(tab)
    == `{"holds":[{"customer":"Ada","slabs":[{"block":114,"number":1,"leaves":null,"bay":2}],`
      + `"cut":true,"paid":5}],"yard":"N"}`
}

// Names and values that a reader could mistake for its own, drop or round.
const later_fields: List<Text> = [
  `"rest":{"holds":[]}`,
  `"__proto__":{"paid":true}`,
  `"paid_on":null`,
  `"":""`,
  `"order":12345678901234567890123`,
  `"deposit":500.10`,
  `"huge":1e999`,
  `"notes":["é \"x\"\n",{"b":[],"a":false}]`,
]

test "no save drops or changes an unknown field, whatever it holds and wherever it is" {
  set_time_limit(2m)
  tab = open_page()
  for field in later_fields {
    // Ada's layout can't be read, so her hold is also rewritten as it's set aside.
    slabs = `"slabs":[{"block":114,"number":1,` + field + `}]`
    (ada, ben) = (
      `{"customer":"Ada",` + slabs + `,"layout":7,` + field + `}`,
      `{"customer":"Ben","slabs":[{"block":114,"number":2}],` + field + `}`,
    )
    (kept_ada, top) = (ada.replace(`"layout"`, `"unread_layout"`), `],` + field + `}`)

    _ = ask_to_recover(tab, `{"holds":[` + [ada, "7", ben].join(",") + top)
    answer(tab, "Put them on sale")
    expect saved_text(tab) == `{"holds":[` + "{kept_ada},{ben}{top}"
    show_reserved(tab)
    tab.click("Release for Ada")
    expect saved_text(tab) == `{"holds":[` + "{ben}{top}"
    tab.click("Undo")
    expect saved_text(tab) == `{"holds":[` + "{ben},{kept_ada}{top}"

    // The top is kept even if it has no list.
    _ = ask_to_recover(tab, `{"holds":null,` + field + `}`)
    answer(tab, "Put them on sale")
    expect saved_text(tab).contains("Hotel Miramare") and saved_text(tab).ends_with(top)
  }
}

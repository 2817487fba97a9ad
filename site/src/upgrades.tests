// What an earlier version of the page saved.
import test_tabs { BrowserTab, css, open_blank_tab }
import ./pages {
  answer, cut_short_ledger, reserve_calacatta, reserved_count, settle, show_reserved, store_ledger,
  unreadable,
}

with test_tabs

// The page used to save in `:local`.
fn open_after_upgrade(saved: Str) -> BrowserTab {
  tab = open_blank_tab()
  tab.store(:local, "reservations", saved)
  tab.store(:local, "job", `{"rows":[{"id":0,"length":"900","width":"600"}],"next_id":1}`)
  tab.visit("/")
  settle()
  tab
}

const just_eve = `{"holds":[{"customer":"Eve","slabs":[{"block":114,"number":1}]}]}`

test "the reservations and the job that an earlier version saved are carried over" {
  set_time_limit(2m)
  tab = open_after_upgrade(just_eve)
  expect reserved_count(tab) == "1"
  reserve_calacatta(tab, "Ada")
  tab.type("Width of piece 1", "650")
  tab.reload()
  expect tab.value("Length of piece 1") == "900" and tab.value("Width of piece 1") == "650"
  show_reserved(tab)
  expect tab.texts(css(".hold h2")) == ["Ada", "Eve"]

  // The earlier text doesn't bring a hold back, even once the last has been released.
  tab.click("Release for Eve")
  tab.click("Release for Ada")
  tab.reload()
  expect reserved_count(tab) == "0"
}

test "an earlier version's reservations that can't be read are given up only after a yes" {
  set_time_limit(2m)
  tab = open_after_upgrade(just_eve.replace(`]}]}`, `]},{}]}`))
  expect tab.is_visible(unreadable)
  tab.click("See which can be kept")
  answer(tab, "Put them on sale")
  show_reserved(tab)
  expect tab.texts(css(".hold h2")) == ["Eve"]
}

test "once this version has saved, only its text counts, whichever of the two can't be read" {
  set_time_limit(2m)
  (earlier, newest) = each((cut_short_ledger, just_eve), (just_eve, cut_short_ledger))
  tab = open_after_upgrade(earlier)
  store_ledger(tab, newest)
  for _ in 0..2 {
    settle()
    if newest == just_eve {
      expect reserved_count(tab) == "1" and not tab.has_text(css("body"), "be read")
    } else {
      expect tab.is_visible(unreadable) and tab.count(css(".offer")) == 0
    }

    tab.reload()
  }
}

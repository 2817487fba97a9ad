// Reserving the slabs of a layout.
import test_tabs { css }
import ./pages {
  enter_piece, is_offered, open_page, reserve_calacatta, reserve_for, reserved_count, save_failed,
  saved_text, settle, show_reserved, start_from, store_ledger,
}

with test_tabs

test "reserved slabs leave the shortlist at once, and stay off it after a reload" {
  set_time_limit(2m)
  tab = open_page()
  expect is_offered(tab, "322-3") and is_offered(tab, "322-4")
  reserve_calacatta(tab, " Ada ")
  expect tab.is_visible("Block 322, slabs 3 and 4: reserved for Ada.")
    and tab.count(css("dialog")) == 0
  always(
    () => not is_offered(tab, "322-3") and not is_offered(tab, "322-4"),
    () => {
      settle()
      tab.reload()
      settle()
    },
  )
  expect is_offered(tab, "322-1")
  tab.click("The yard")
  expect tab.texts(css("[data-block='322'] .verdict"))[..4]
    == ["Fits the job", "Fits the job", "Reserved for Ada", "Reserved for Ada"]
}

test "the slabs that start out reserved aren't offered, even for the smallest job" {
  set_time_limit(2m)
  tab = open_page()
  start_from(tab, "An empty job")
  enter_piece(tab, 1, "100", "100")
  tab.click("Open Emperador")
  expect tab.texts(css("dialog .segmented button")).sorted() == ["351-3", "351-6", "351-7", "351-8"]
}

test "a reservation needs a name" {
  tab = open_page()
  reserve_calacatta(tab, "  ")
  expect tab.is_visible("Say who the slabs are for.") and tab.is_focused("Customer")
  expect reserved_count(tab) == "3"
}

test "two tabs can't reserve the same slab" {
  set_time_limit(2m)
  (first, second) = (open_page(), open_page())
  second.click("Open Calacatta Oro")
  second.click("322-4 + 322-5")
  second.type("Customer", "Ben")
  reserve_calacatta(first, "Ada")
  settle()
  expect second.is_visible("No longer on offer") and second.count(css("dialog .easel")) == 0
  second.click("Back to the shortlist")
  show_reserved(second)
  expect second.texts(css(".hold h2"))
    == ["Ada", "Okafor Kitchens", "Studio Bianchi", "Hotel Miramare"]
}

test "a tab that hasn't heard of a reservation can't reserve the same slab" {
  set_time_limit(2m)
  tab = open_page()
  reserve_calacatta(tab, "Ada")
  with_ada = saved_text(tab)
  store_ledger(tab, none)
  settle()
  tab.click("Open Calacatta Oro")
  store_ledger(tab, with_ada, is_heard: false)
  reserve_for(tab, "Ben")
  expect tab.is_visible("No longer on offer") and saved_text(tab) == with_ada
}

test "a reservation that can't be saved isn't made, and its tab still hears the others" {
  set_time_limit(2m)
  (full, other) = (open_page(), open_page())
  full.set_storage_full(true)
  reserve_calacatta(full, "Ada")
  expect full.texts(css(".toast")).size == 1 and full.is_visible(save_failed)
  expect full.value("Customer") == "Ada" and reserved_count(full) == "3"

  full.set_storage_full(false)
  reserve_calacatta(other, "Ben")
  settle()
  expect full.is_visible("No longer on offer") and not is_offered(full, "322-3")
}

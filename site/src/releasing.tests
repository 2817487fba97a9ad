// Releasing a reservation, and undoing that.
import test_tabs { css }
import ./pages {
  enter_piece, is_offered, open_page, reserve_calacatta, save_failed, saved_text, settle,
  show_reserved, start_from, store_ledger,
}

with test_tabs

test "a release puts slabs back on offer, and can't be undone once they're taken again" {
  set_time_limit(2m)
  tab = open_page()
  reserve_calacatta(tab, "Ada")
  show_reserved(tab)
  tab.click("Release for Ada")
  tab.click("Undo")
  expect tab.texts(css(".hold p"))[..2] == ["Calacatta Oro", "Block 322, slabs 3 and 4"]
  tab.click("Release for Ada")
  tab.click("Shortlist")
  settle()
  expect is_offered(tab, "322-3")
  reserve_calacatta(tab, "Ben")
  tab.click("Undo")
  expect tab.is_visible("That can't be undone, since a slab has been reserved again.")
  show_reserved(tab)
  expect tab.texts(css(".hold h2"))[..2] == ["Ben", "Okafor Kitchens"]
}

test "slabs that were reserved during the search are searched once they're released" {
  tab = open_page()
  start_from(tab, "An empty job")
  enter_piece(tab, 1, "100", "100")
  show_reserved(tab)
  tab.click("Release for Okafor Kitchens")
  tab.click("The yard")
  settle()
  expect tab.texts(css("[data-block='351'] .verdict")) == List<Text>.filled(6, "Fits the job")
}

test "a tab that hasn't heard of a new customer can't release their slabs" {
  tab = open_page()
  show_reserved(tab)
  tab.click("Release for Hotel Miramare")
  with_ben = saved_text(tab).replace("Studio Bianchi", "Ben")
  store_ledger(tab, with_ben, is_heard: false)
  tab.click("Release for Studio Bianchi")
  expect saved_text(tab) == with_ben and tab.texts(css(".hold h2")) == ["Okafor Kitchens", "Ben"]
  expect tab.is_visible("Released Hotel Miramare. Block 203, slabs 6 and 7: back on sale.")
  expect not tab.is_visible("Released Studio Bianchi. Block 218, slab 2: back on sale.")
}

test "a release that can't be saved leaves the slabs reserved" {
  tab = open_page()
  show_reserved(tab)
  tab.set_storage_full(true)
  tab.click("Release for Studio Bianchi")
  expect tab.texts(css(".toast")).size == 1 and tab.is_visible(save_failed)
  expect tab.texts(css(".hold h2")) == ["Okafor Kitchens", "Studio Bianchi", "Hotel Miramare"]
}

test "a release whose Undo can't be saved can still be undone" {
  set_time_limit(2m)
  tab = open_page()
  show_reserved(tab)
  tab.click("Release for Studio Bianchi")
  tab.set_storage_full(true)
  tab.click("Undo")
  expect tab.is_visible(save_failed) and tab.count(css(".hold")) == 2
  tab.set_storage_full(false)
  tab.click("Undo")
  expect tab.texts(css(".hold h2")) == ["Studio Bianchi", "Okafor Kitchens", "Hotel Miramare"]
}

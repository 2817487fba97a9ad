import test_tabs { css }
import ./drawings { expect_lawful, read_slabs }
import ./pages { open_after_adas_cut, open_page, reserve_calacatta, show_reserved, start_from }

with test_tabs

// test/print_ticket.mjs checks how a ticket is split into sheets.
test "a printed ticket has its whole layout, and nothing of the page or its other customers" {
  set_time_limit(2m)
  tab = open_page()
  tab.resize(800, 1130)
  reserve_calacatta(tab, "Ada")
  show_reserved(tab)
  tab.click("Release for Studio Bianchi")
  tab.click("Cut ticket for Ada")
  (slabs, cut_list) = (read_slabs(tab, "dialog"), tab.texts(css("dialog td")))
  not_for_paper = [
    "Hotel Miramare",
    "Okafor Kitchens",
    "Slabs for the Job",
    "Released Studio Bianchi. Block 218, slab 2: back on sale.",
    "Release for Ada",
    "Print",
    "Close",
  ]
  for text in not_for_paper { expect tab.is_visible(text) }

  tab.set_printing(true)
  for text in not_for_paper { expect not tab.is_visible(text) }
  expect tab.is_visible("Reserved for Ada") and tab.texts(css("dialog td")) == cut_list
  expect read_slabs(tab, "dialog") == slabs
  expect_lawful(slabs, 4.0)

  // The stone is painted from the definitions, and no blank paper follows the ticket.
  expect tab.is_visible(css(".definitions"))
  expect tab.bounding_box(css("html")).height <= 1130.0
  expect not tab.overflows_horizontally(css("html"))
}

test "a reservation that has no layout shows each of its slabs" {
  tab = open_page()
  show_reserved(tab)
  expect tab.count(css(".hold .slab-picture")) == 5
  for (hold, labels) in [(1, ["351-4", "351-5"]), (3, ["203-6", "203-7"])] {
    for label in labels {
      expect tab.is_visible(css(".hold:nth-child({hold}) [data-slab='{label}']"))
    }
  }
}

test "a cut job's ticket says that it's cut, on screen and on paper" {
  set_time_limit(2m)
  tab = open_after_adas_cut()
  show_reserved(tab)
  tab.click("Cut ticket for Ada")
  for is_printing in [false, true] {
    tab.set_printing(is_printing)
    expect tab.is_visible("Cut for Ada") and not tab.has_text(css("dialog"), "Reserved")
  }
}

test "the cut ticket keeps the layout as it was adjusted, though the job has changed" {
  set_time_limit(2m)
  tab = open_page()
  tab.click("Open Calacatta Oro")
  searched = read_slabs(tab, "dialog")
  tab.press_in("Move A", "shift+left")
  adjusted = read_slabs(tab, "dialog")
  expect adjusted != searched
  tab.type("Customer", "Ada")
  tab.press("enter")
  start_from(tab, "Bathroom")
  tab.reload()
  show_reserved(tab)
  tab.click("Cut ticket for Ada")
  expect read_slabs(tab, "dialog") == adjusted and tab.is_visible("Reserved for Ada")
}

test "with every hold released, the list says how to make one" {
  tab = open_page()
  show_reserved(tab)
  for name in ["Hotel Miramare", "Studio Bianchi", "Okafor Kitchens"] {
    tab.click("Release for {name}")
  }

  expect tab.is_visible("Nothing is reserved. Open a layout on the shortlist to reserve its slabs.")
}

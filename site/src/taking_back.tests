// Taking back a cut that was marked by mistake.
import test_tabs { BrowserTab, css }
import ./pages {
  ask_to_take_back, card, choices, enter_job, in_yard, mark_as_cut, open_after_adas_cut, open_page,
  read_ticket, reserve_calacatta, saved_text, settle, show_reserved, show_shortlist, start_from,
  take_back,
}

with test_tabs

const never_sawn = "This is for a job that was never sawn."

fn count_on_tab(tab: BrowserTab) -> Text { tab.texts(css("[role=tab] .badge"))[0] }

fn first_card_for(tab: BrowserTab, length: Int, width: Int) -> Text {
  show_shortlist(tab)
  enter_job(tab, [(length, width)])
  card(tab, 1)
}

test "a cut is taken back only after a yes, and is then the reservation that it was" {
  set_time_limit(3m)
  tab = open_page()
  reserve_calacatta(tab, "Ada")
  (ticket, reserved) = (read_ticket(tab, "Ada"), saved_text(tab))
  mark_as_cut(tab, "Ada")
  cut = saved_text(tab)
  expect ask_to_take_back(tab, "Ada")
    == "{never_sawn} 322-3R1 (3097 × 1046 mm) and 322-4R1 (1058 × 532 mm) come off the rack."
  tab.click("Cancel")
  expect saved_text(tab) == cut and count_on_tab(tab) == "3"
  expect tab.texts(css(".cut-jobs h2")) == ["Cut", "Ada"]

  take_back(tab, "Ada")
  expect tab.is_visible("Block 322, slabs 3 and 4: reserved for Ada again.")
  expect saved_text(tab) == reserved
  for _ in 0..2 {
    expect read_ticket(tab, "Ada") == ticket and ticket.1.has("Reserved for Ada")
    expect count_on_tab(tab) == "4" and tab.count(css(".cut-jobs")) == 0
    for nth in [3, 4] {
      expect in_yard(tab, 322, nth) == ["322-{nth}", "Reserved for Ada"]
    }

    expect first_card_for(tab, 900, 500) == "218-3 at €1,529"
    tab.click("Open Calacatta Oro")
    expect choices(tab).sorted() == ["322-1", "322-2", "322-5", "322-6"]
    tab.reload()
    settle()
  }
}

test "a job that was taken back can be cut again, to the same remnants, or released" {
  set_time_limit(3m)
  tab = open_after_adas_cut()
  take_back(tab, "Ada")
  mark_as_cut(tab, "Ada")
  expect in_yard(tab, 322, 3)[..2] == ["322-3R1", "3097 × 1046 mm"]
  expect in_yard(tab, 322, 4)[..2] == ["322-4R1", "1058 × 532 mm"]
  expect not tab.screen().contains("R2")
  expect first_card_for(tab, 900, 500) == "322-4R1 at €236"

  take_back(tab, "Ada")
  tab.click("Release for Ada")
  tab.store(:unsent, "job", none)
  show_shortlist(tab)
  expect card(tab, 1) == "322-3 + 322-4 at €5,068"
}

test "a job that has no ticket gets its used-up slabs back" {
  set_time_limit(2m)
  tab = open_page()
  mark_as_cut(tab, "Hotel Miramare")
  expect in_yard(tab, 203, 5) == ["203-6", "Used up"]
    and in_yard(tab, 203, 6) == ["203-7", "Used up"]
  expect ask_to_take_back(tab, "Hotel Miramare") == "{never_sawn} No remnant comes off the rack."
  tab.click("Not cut after all")
  expect count_on_tab(tab) == "3" and tab.count(css(".problem")) == 0
  for nth in [5, 6] {
    expect in_yard(tab, 203, nth) == ["203-{nth + 1}", "Reserved for Hotel Miramare"]
  }
}

fn reserve_remnant_for_ben(tab: BrowserTab) {
  expect first_card_for(tab, 1500, 600) == "322-3R1 at €1,361"
  reserve_calacatta(tab, "Ben")
}

test "taking back a cut of a remnant leaves the cut before it alone" {
  set_time_limit(3m)
  tab = open_after_adas_cut()
  reserve_remnant_for_ben(tab)
  ticket = read_ticket(tab, "Ben")
  mark_as_cut(tab, "Ben")
  expect ask_to_take_back(tab, "Ben") == "{never_sawn} 322-3R2 (1583 × 1036 mm) comes off the rack."
  tab.click("Not cut after all")
  expect read_ticket(tab, "Ben") == ticket and tab.texts(css(".cut-jobs h2")) == ["Cut", "Ada"]
  expect in_yard(tab, 322, 3) == ["322-3R1", "3097 × 1046 mm", "Reserved for Ben"]
  expect first_card_for(tab, 900, 500) == "322-4R1 at €236"
}

test "a cut isn't taken back while other jobs have its remnants, and the page names them" {
  set_time_limit(3m)
  tab = open_after_adas_cut()
  reserve_remnant_for_ben(tab)
  mark_as_cut(tab, "Ben")
  expect first_card_for(tab, 900, 500) == "322-4R1 at €236"
  reserve_calacatta(tab, "Cy")
  saved = saved_text(tab)
  expect ask_to_take_back(tab, "Ada") == "" and saved_text(tab) == saved
  expect tab.is_visible(
    "That cut can't be taken back, since 322-3R1 has been cut for Ben and 322-4R1 is reserved for Cy."
  )

  tab.click("Release for Cy")
  take_back(tab, "Ben")
  expect ask_to_take_back(tab, "Ada") == ""
  expect tab.is_visible("That cut can't be taken back, since 322-3R1 is reserved for Ben.")
  tab.click("Release for Ben")
  take_back(tab, "Ada")
  expect count_on_tab(tab) == "4" and tab.count(css(".cut-jobs")) == 0
}

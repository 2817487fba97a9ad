// Taking back a cut that was marked by mistake.
import test_tabs { BrowserTab, css }
import ./pages {
  answer, ask_to_cut, ask_to_take_back, card, choices, damage, enter_job, in_yard, mark_as_cut,
  open_after_adas_cut, open_page, read_ticket, reserve_calacatta, reserve_first_card, reserve_for,
  reserved_count, save_failed, saved_text, settle, show, show_reserved, show_shortlist,
  store_ledger, take_back, unreadable,
}

with test_tabs

const never_sawn = "This is for a job that was never sawn."

fn first_card_for(tab: BrowserTab, length: Int, width: Int) -> Text {
  show_shortlist(tab)
  enter_job(tab, [(length, width)])
  card(tab, 1)
}

test "a cut is taken back only after a yes, and is then the reservation that it was" {
  set_time_limit(3m)
  tab = open_page()
  reserve_calacatta(tab, "Ada")
  (ticket, reserved) = (read_ticket(tab, "Ada"), saved_text(tab))
  mark_as_cut(tab, "Ada")
  cut = saved_text(tab)
  expect ask_to_take_back(tab, "Ada")
    == "{never_sawn} 322-3R1 (3097 × 1046 mm) and 322-4R1 (1058 × 532 mm) come off the rack."
  answer(tab, "Cancel")
  expect saved_text(tab) == cut and reserved_count(tab) == "3"
  expect tab.texts(css(".cut-jobs h2")) == ["Cut", "Ada"]

  take_back(tab, "Ada")
  expect tab.is_visible("Block 322, slabs 3 and 4: reserved for Ada again.")
  expect saved_text(tab) == reserved
  for _ in 0..2 {
    expect read_ticket(tab, "Ada") == ticket and ticket.1.has("Reserved for Ada")
    expect reserved_count(tab) == "4" and tab.count(css(".cut-jobs")) == 0
    for nth in [3, 4] {
      expect in_yard(tab, 322, nth) == ["322-{nth}", "Reserved for Ada"]
    }

    expect first_card_for(tab, 900, 500) == "218-3 at €1,529"
    tab.click("Open Calacatta Oro")
    expect choices(tab).sorted() == ["322-1", "322-2", "322-5", "322-6"]
    tab.reload()
    settle()
  }
}

test "a job that was taken back can be cut again, to the same remnants, or released" {
  set_time_limit(3m)
  tab = open_after_adas_cut()
  take_back(tab, "Ada")
  mark_as_cut(tab, "Ada")
  expect in_yard(tab, 322, 3)[..2] == ["322-3R1", "3097 × 1046 mm"]
  expect in_yard(tab, 322, 4)[..2] == ["322-4R1", "1058 × 532 mm"]
  expect not tab.screen().contains("R2")
  expect first_card_for(tab, 900, 500) == "322-4R1 at €236"

  take_back(tab, "Ada")
  tab.click("Release for Ada")
  tab.store(:unsent, "job", none)
  show_shortlist(tab)
  expect card(tab, 1) == "322-3 + 322-4 at €5,068"
}

test "a job that has no ticket gets its used-up slabs back" {
  set_time_limit(2m)
  tab = open_page()
  mark_as_cut(tab, "Hotel Miramare")
  expect in_yard(tab, 203, 5) == ["203-6", "Used up"]
    and in_yard(tab, 203, 6) == ["203-7", "Used up"]
  expect ask_to_take_back(tab, "Hotel Miramare") == "{never_sawn} No remnant comes off the rack."
  answer(tab, "Not cut after all")
  expect reserved_count(tab) == "3" and tab.count(css(".problem")) == 0
  for nth in [5, 6] {
    expect in_yard(tab, 203, nth) == ["203-{nth + 1}", "Reserved for Hotel Miramare"]
  }
}

fn reserve_remnant_for_ben(tab: BrowserTab) {
  expect first_card_for(tab, 1500, 600) == "322-3R1 at €1,361"
  reserve_calacatta(tab, "Ben")
}

test "taking back a cut of a remnant leaves the cut before it alone" {
  set_time_limit(3m)
  tab = open_after_adas_cut()
  reserve_remnant_for_ben(tab)
  ticket = read_ticket(tab, "Ben")
  mark_as_cut(tab, "Ben")
  expect ask_to_take_back(tab, "Ben") == "{never_sawn} 322-3R2 (1583 × 1036 mm) comes off the rack."
  answer(tab, "Not cut after all")
  expect read_ticket(tab, "Ben") == ticket and tab.texts(css(".cut-jobs h2")) == ["Cut", "Ada"]
  expect in_yard(tab, 322, 3) == ["322-3R1", "3097 × 1046 mm", "Reserved for Ben"]
  expect first_card_for(tab, 900, 500) == "322-4R1 at €236"
}

test "each step names both stones of a job on a slab and a remnant" {
  set_time_limit(3m)
  tab = open_after_adas_cut()
  stones = "Block 322, slab 2 with remnant 322-3R1"
  remnants = "322-2R1 (1994 × 700 mm) and 322-3R2 (1083 × 1036 mm)"
  enter_job(tab, [(2000, 1000), (2000, 1000)])
  reserve_first_card(tab, "Ben")
  expect tab.is_visible("{stones}: reserved for Ben.")
  expect ask_to_cut(tab, "Ben") == "{remnants} go on the rack."
  expect tab.is_visible("Mark the job for Ben as cut?")
  answer(tab, "Mark as cut")
  expect tab.is_visible("{stones}: marked as cut.")
  expect ask_to_take_back(tab, "Ben") == "{never_sawn} {remnants} come off the rack."
  expect tab.is_visible("Take back the cut for Ben?")
  answer(tab, "Not cut after all")
  tab.click("Release for Ben")
  expect tab.is_visible("Released Ben. {stones}: back on sale.")
}

test "a cut isn't taken back while other jobs have its remnants, and the page names them" {
  set_time_limit(3m)
  tab = open_after_adas_cut()
  reserve_remnant_for_ben(tab)
  mark_as_cut(tab, "Ben")
  expect first_card_for(tab, 900, 500) == "322-4R1 at €236"
  reserve_calacatta(tab, "Cy")
  saved = saved_text(tab)
  expect ask_to_take_back(tab, "Ada") == "" and saved_text(tab) == saved
  expect tab.is_visible(
    "That cut can't be taken back, since 322-3R1 is already cut for Ben and 322-4R1 is reserved for Cy."
  )

  tab.click("Release for Cy")
  take_back(tab, "Ben")
  expect ask_to_take_back(tab, "Ada") == ""
  expect tab.is_visible("That cut can't be taken back, since 322-3R1 is reserved for Ben.")
  tab.click("Release for Ben")
  take_back(tab, "Ada")
  expect reserved_count(tab) == "4" and tab.count(css(".cut-jobs")) == 0
}

test "taking back happens only if it's saved, reaches other tabs and keeps unknown fields" {
  set_time_limit(3m)
  (tab, other) = (open_after_adas_cut(), open_page())
  cut = saved_text(tab)
    .replace(`"cut":true`, `"cut":true,"paid":5`)
    .replace(`"bottom":623}`, `"bottom":623},"bay":2`)
  store_ledger(tab, cut)
  tab.set_storage_full(true)
  take_back(tab, "Ada")
  expect tab.is_visible(save_failed)
  expect tab.texts(css(".cut-jobs h2")) == ["Cut", "Ada"] and saved_text(tab) == cut
  expect reserved_count(other) == "3"

  tab.set_storage_full(false)
  take_back(tab, "Ada")
  expect reserved_count(other) == "4"
  expect saved_text(tab).contains(`[{"block":322,"number":3},{"block":322,"number":4,"bay":2}]`)
  expect saved_text(tab).ends_with(`}}]},"paid":5}]}`)
}

// How many of the three screens speak of damage.
fn screens_with_damage(tab: BrowserTab) -> Int {
  var count = 0
  for screen in ["Shortlist", "The yard", "Reserved"] {
    show(tab, screen)
    count += Int(tab.screen().contains("damaged"))
  }

  count
}

test "taking a cut back and marking it again clears damage to a remnant's edges" {
  set_time_limit(3m)
  tab = open_after_adas_cut()
  sound = saved_text(tab)
  damage(tab, `"left":77`, each(`"left":7`, `"left":"far"`))
  expect in_yard(tab, 322, 3) == ["322-3", "Its record is damaged"]
    and screens_with_damage(tab) == 3
  expect ask_to_take_back(tab, "Ada")
    == "{never_sawn} 322-4R1 (1058 × 532 mm) comes off the rack. "
      + "The damaged record of what's left of 322-3 is cleared."
  answer(tab, "Not cut after all")
  expect screens_with_damage(tab) == 0
  mark_as_cut(tab, "Ada")
  expect in_yard(tab, 322, 3)[..2] == ["322-3R1", "3097 × 1046 mm"] and saved_text(tab) == sound
  expect first_card_for(tab, 1500, 600) == "322-3R1 at €1,361"
}

test "if its ticket can't be read either, the same two steps use its slabs up" {
  set_time_limit(3m)
  tab = open_after_adas_cut()
  damage(tab, `"left":77`, `"left":7`)
  damage(tab, `"kerf":4`, `"kerf":"wide"`)
  expect screens_with_damage(tab) == 3
  take_back(tab, "Ada")
  expect tab.texts(css(".problem")) == ["Its cut ticket is damaged. The slabs are still reserved."]
  mark_as_cut(tab, "Ada")
  for nth in [3, 4] { expect in_yard(tab, 322, nth) == ["322-{nth}", "Used up"] }

  show_shortlist(tab)
  expect not tab.screen().contains("damaged") and saved_text(tab).contains(`"kerf":"wide"`)
}

test "a yes does nothing if another tab has taken the cut back, or its remnant, while it was asked" {
  set_time_limit(3m)
  (tab, other) = (open_after_adas_cut(), open_page())
  _ = ask_to_take_back(tab, "Ada")
  is_reserved = each(true, false)
  if is_reserved { reserve_remnant_for_ben(other) } else { take_back(other, "Ada") }

  before = saved_text(other)
  answer(tab, "Not cut after all")
  expect saved_text(tab) == before
  expect tab.is_visible(
    if is_reserved {
      "That cut can't be taken back, since 322-3R1 is reserved for Ben."
    } else {
      "That job has changed in another tab, so nothing was done."
    }
  )
}

test "a tab that hasn't heard of a job on the remnant, or of damage, doesn't save over it" {
  set_time_limit(2m)
  tab = open_after_adas_cut()
  (number, why) =
    each((3, "That cut can't be taken back, since 322-3R1 is reserved for Ben."), (9, unreadable))
  ben = `{"customer":"Ben","slabs":[{"block":322,"number":?,"remnant":1}]}`.replace("?", "{number}")
  unheard = saved_text(tab).replace(`"cut":true}`, `"cut":true},` + ben)
  store_ledger(tab, unheard, is_heard: false)
  take_back(tab, "Ada")
  expect tab.is_visible(why) and saved_text(tab) == unheard
}

test "a tab that hasn't heard of a taking back can't reserve the remnant" {
  set_time_limit(3m)
  tab = open_after_adas_cut()
  cut = saved_text(tab)
  take_back(tab, "Ada")
  if each(true, false) { tab.click("Release for Ada") }
  unheard = saved_text(tab)
  store_ledger(tab, cut)
  expect first_card_for(tab, 1500, 600) == "322-3R1 at €1,361"
  tab.click("Open Calacatta Oro")
  store_ledger(tab, unheard, is_heard: false)
  reserve_for(tab, "Ben")
  expect tab.is_visible("No longer on offer") and saved_text(tab) == unheard
}

test "a remnant's release is undone only if that remnant is on the rack again" {
  set_time_limit(3m)
  (tab, other) = (open_after_adas_cut(), open_page())
  reserve_remnant_for_ben(tab)
  with_ben = saved_text(tab)
  damage(tab, `"leaves":{"left":77`, `"leaves":{"left":7`)
  show_reserved(tab)
  tab.click("Release for Ben")
  take_back(other, "Ada")
  is_cut_again = each(true, false)
  if is_cut_again { mark_as_cut(other, "Ada") } else { other.click("Release for Ada") }

  before = saved_text(tab)
  tab.click("Undo")
  expect saved_text(tab) == if is_cut_again { with_ben } else { before }
  expect tab.is_visible("That can't be undone, since its remnant is no longer on the rack.")
    == not is_cut_again
}

// Marking a reservation as cut.
import test_tabs { css }
import ./drawings { DrawnSlab }
import ./pages {
  adas_cut, answer, ask_to_cut, ask_to_take_back, card, enter_job, first_card, in_yard, mark_as_cut,
  open_after_adas_cut, open_page, read_ticket, reserve_calacatta, reserve_first_card, reserve_for,
  reserved_count, save_failed, saved_text, settle, show_reserved, show_shortlist, store_ledger,
}

with test_tabs

// What a reservation's ticket becomes once it's cut. Only the words before its customer change.
fn once_cut(ticket: (List<DrawnSlab>, List<Text>)) -> (List<DrawnSlab>, List<Text>) {
  expect ticket.1.count(text => text.starts_with("Reserved for ")) == 1
  (ticket.0, ticket.1.map(text => text.replace("Reserved for ", "Cut for ")))
}

test "a job is marked as cut only after a yes, and then keeps its ticket and has no Release" {
  set_time_limit(2m)
  tab = open_page()
  expect tab.texts(css("{first_card} .leftover"))
    == ["Leaves 3.80 m² in 2 remnants, one enough for an island"]
  reserve_calacatta(tab, "Ada")
  (ticket, reserved) = (read_ticket(tab, "Ada"), saved_text(tab))
  expect ask_to_cut(tab, "Ada")
    == "322-3R1 (3097 × 1046 mm) and 322-4R1 (1058 × 532 mm) go on the rack."
  answer(tab, "Cancel")
  expect saved_text(tab) == reserved and reserved_count(tab) == "4"
  expect tab.count(css(".cut-jobs")) == 0

  mark_as_cut(tab, "Ada")
  expect saved_text(tab).contains(adas_cut)
  for _ in 0..2 {
    expect read_ticket(tab, "Ada") == once_cut(ticket)
    expect reserved_count(tab) == "3"
    expect tab.texts(css(".cut-jobs h2")) == ["Cut", "Ada"] and tab.count(css(".hold")) == 4
    expect tab.texts(css(".cut-jobs button")) == ["Cut ticket", "Not cut after all"]
    expect in_yard(tab, 322, 3)[..2] == ["322-3R1", "3097 × 1046 mm"]
    tab.reload()
    settle()
  }
}

// test/early_answers.mjs tries each question, with input that a busy page hears late.
test "a yes that comes before its question is on screen does nothing" {
  set_time_limit(2m)
  tab = open_page()
  _ = ask_to_cut(tab, "Studio Bianchi")
  tab.click("Mark as cut")
  expect tab.count(css(".cut-jobs")) == 0
  answer(tab, "Mark as cut")
  expect tab.texts(css(".cut-jobs h2")) == ["Cut", "Studio Bianchi"]
}

test "a remnant is reserved, released and cut until it's used up, and each ticket stays as it was" {
  set_time_limit(3m)
  tab = open_after_adas_cut()
  enter_job(tab, [(1500, 600)])
  expect card(tab, 1) == "322-3R1 at €1,361"
  reserve_calacatta(tab, "Ben")
  settle()
  expect tab.count(css(".offer [data-slab^='322-3']")) == 0
  expect in_yard(tab, 322, 3) == ["322-3R1", "3097 × 1046 mm", "Reserved for Ben"]
  show_reserved(tab)
  tab.click("Release for Ben")
  expect tab.is_visible("Released Ben. Block 322, remnant 322-3R1: back on sale.")
  show_shortlist(tab)
  expect card(tab, 1) == "322-3R1 at €1,361"

  reserve_calacatta(tab, "Ben")
  (adas, bens) = (read_ticket(tab, "Ada"), read_ticket(tab, "Ben"))
  expect bens.1[bens.1.size - 9..][..5]
    == ["322-3R2", "Remnant", "1583 × 1036", "Lengthwise", "322-3R1"]
  mark_as_cut(tab, "Ben")
  expect in_yard(tab, 322, 3) == ["322-3R2", "1583 × 1036 mm", "Fits the job"]
  show_shortlist(tab)
  expect card(tab, 1) == "322-3R2 at €689"
  reserve_calacatta(tab, "Cy")
  cys = read_ticket(tab, "Cy")
  mark_as_cut(tab, "Cy")
  expect in_yard(tab, 322, 3) == ["322-3", "Used up"]

  tab.reload()
  expect ["Ada", "Ben", "Cy"].map(name => read_ticket(tab, name))
    == [adas, once_cut(bens), once_cut(cys)]
  expect bens.0[0].bounds() == adas.0[0].remnant and cys.0[0].bounds() == bens.0[0].remnant
}

test "a reservation that has no ticket uses its slab up" {
  set_time_limit(2m)
  tab = open_page()
  expect ask_to_cut(tab, "Studio Bianchi") == "No remnant goes on the rack. 218-2 is used up."
  answer(tab, "Mark as cut")
  expect tab.count(css(".problem")) == 0 and in_yard(tab, 218, 2) == ["218-2", "Used up"]
}

test "a question or a refusal speaks of one stone in the singular, and of two in the plural" {
  set_time_limit(3m)
  tab = open_after_adas_cut()
  enter_job(tab, [(900, 500)], is_mirrored: true)
  reserve_first_card(tab, "Ben")
  expect ask_to_cut(tab, "Ben") == "322-3R2 (2183 × 1036 mm) goes on the rack. 322-4R1 is used up."
  answer(tab, "Mark as cut")
  expect ask_to_take_back(tab, "Ada") == ""
  expect tab.is_visible(
    "That cut can't be taken back, since 322-3R1 and 322-4R1 are already cut for Ben."
  )
  expect ask_to_cut(tab, "Hotel Miramare")
    == "No remnant goes on the rack. 203-6 and 203-7 are used up."
}

test "the remnant is the one that was left once a piece was moved, and doesn't inherit the move" {
  set_time_limit(2m)
  tab = open_page()
  enter_job(tab, [(900, 600)])
  tab.click("Open Calacatta Viola")
  for _ in 0..10 { tab.press_in("Move A", "shift+right") }
  expect tab.texts(css("dialog td[data-label='From left']"))[0] == "1035"
  reserve_for(tab, "Ada")
  mark_as_cut(tab, "Ada")
  expect in_yard(tab, 305, 5)[..2] == ["305-6R1", "1646 × 1100 mm"]
  show_shortlist(tab)
  expect card(tab, 1) == "305-6R1 at €942" and tab.count(css(".moved")) == 0
}

test "a cut that can't be saved doesn't happen, and one that is saved refuses an earlier Undo" {
  set_time_limit(3m)
  (adas, bens) = (open_page(), open_page())
  reserve_calacatta(adas, "Ada")
  show_reserved(adas)
  adas.click("Release for Ada")
  settle()
  reserve_calacatta(bens, "Ben")
  bens.set_storage_full(true)
  mark_as_cut(bens, "Ben")
  expect bens.is_visible(save_failed)
  expect bens.is_visible("Release for Ben") and bens.count(css(".cut-jobs")) == 0

  bens.set_storage_full(false)
  mark_as_cut(bens, "Ben")
  expect adas.texts(css(".cut-jobs h2")) == ["Cut", "Ben"]
  adas.click("Undo")
  expect adas.is_visible("That can't be undone, since a slab has been reserved again.")
  expect not saved_text(adas).contains("Ada")
}

test "a yes does nothing if another tab has released or cut the job while it was asked" {
  set_time_limit(2m)
  (tab, other) = (open_page(), open_page())
  _ = ask_to_cut(tab, "Studio Bianchi")
  show_reserved(other)
  if each(true, false) {
    other.click("Release for Studio Bianchi")
  } else {
    mark_as_cut(other, "Studio Bianchi")
  }

  before = saved_text(other)
  answer(tab, "Mark as cut")
  expect tab.is_visible("That reservation has changed in another tab, so nothing was done.")
  expect saved_text(tab) == before
}

test "a tab that hasn't heard of a cut can neither release nor reserve its slabs" {
  set_time_limit(2m)
  tab = open_after_adas_cut()
  cut = saved_text(tab)
  store_ledger(tab, none)
  settle()
  tab.click("Open Calacatta Oro")
  is_release = each(true, false)
  if is_release {
    reserve_for(tab, "Ada")
    show_reserved(tab)
  }

  store_ledger(tab, cut, is_heard: false)
  if is_release { tab.click("Release for Ada") } else { reserve_for(tab, "Ben") }
  expect saved_text(tab) == cut and reserved_count(tab) == "3"
}

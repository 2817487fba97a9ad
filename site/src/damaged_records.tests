// A ticket or a remnant that's damaged, in a ledger that can still be read. recovery.tests has
// the ledgers that can't be, and taking_back.tests has the clearing of damage.
import test_tabs { css }
import ./pages {
  card, damage, enter_job, in_yard, is_offered, open_after_adas_cut, open_page, reserve_calacatta,
  reserve_for, saved_text, settle, show_reserved, store_ledger,
}

with test_tabs

test "a saved layout that breaks a rule or can't be read isn't drawn, but its slabs stay reserved" {
  set_time_limit(2m)
  (sound, damaged) = each(
    (`"kerf":4`, `"kerf":12`),
    (`"kerf":4`, `"kerf":40`),
    (`"left":71`, `"left":-9223372036854775807`),
  )
  tab = open_page()
  reserve_calacatta(tab, "Ada")
  damage(tab, sound, damaged)
  tab.reload()
  settle()
  expect not is_offered(tab, "322-3") and is_offered(tab, "322-1")
  show_reserved(tab)
  expect tab.count(css(".hold")) == 4 and tab.count(css(".hold .cut")) == 0
  expect tab.texts(css(".hold .problem"))
    == ["Its cut ticket is damaged. The slabs are still reserved."]

  // The next save loses neither the hold nor what's left of its layout.
  tab.click("Release for Studio Bianchi")
  tab.reload()
  show_reserved(tab)
  expect tab.texts(css(".hold h2")) == ["Ada", "Okafor Kitchens", "Hotel Miramare"]
  expect tab.count(css(".hold .problem")) == 1 and saved_text(tab).contains(damaged)
  tab.click("Release for Ada")
  expect tab.texts(css(".hold h2")) == ["Okafor Kitchens", "Hotel Miramare"]
}

test "nothing of a cut job's slabs is offered once no position on them can be read" {
  set_time_limit(2m)
  tab = open_after_adas_cut()
  damage(tab, `"left":`, `"left":"x","was":`)
  enter_job(tab, [(900, 500)])
  notice = "The record of what's left of 322-3 and 322-4 is damaged, so that isn't offered."
  expect tab.is_visible(notice)
  tab.click("Open Calacatta Oro")
  expect tab.texts(css("dialog .segmented button")).sorted() == ["322-1", "322-2", "322-5", "322-6"]
  tab.click("Close")
  expect in_yard(tab, 322, 3) == ["322-3", "Its record is damaged"]

  // The next save keeps the job cut, and all that's left of its record.
  show_reserved(tab)
  tab.click("Release for Studio Bianchi")
  expect tab.texts(css(".cut-jobs .problem")) == ["Its cut ticket is damaged.", notice]
  expect tab.texts(css(".cut-jobs button")) == ["Not cut after all"]
  expect saved_text(tab).contains(`"was":2175`)
}

test "a remnant whose record is damaged can't be reserved, even by a tab that hasn't heard" {
  set_time_limit(2m)
  tab = open_after_adas_cut()
  enter_job(tab, [(900, 500)])
  tab.click("Open Calacatta Oro")
  edited = saved_text(tab).replace(`"left":2175`, `"left":175`)
  store_ledger(tab, edited, is_heard: false)
  reserve_for(tab, "Ben")
  expect tab.is_visible("The saved record of a slab in this layout is damaged.")
  expect saved_text(tab) == edited

  // The other remnant's record is still sound.
  tab.click("Back to the shortlist")
  settle()
  expect card(tab, 1) == "322-3R1 at €1,361"
  expect tab.is_visible("The record of what's left of 322-4 is damaged, so that isn't offered.")
}

// The yard's reservations, which are saved in the browser and shared by its tabs.
import json
import storage
import widgets/dialog
import widgets/toasts
import ./ledger { Hold, Ledger }
import ./plan { Plan }
import ./saved_ledger { read_ledger, salvage }
import ./stock
import ./words

const key = "reservations"

live saved = storage.slot(key, stock.opening_ledger(), from_text: read_ledger)

// This is none while what's saved can't be read.
pub live ledger: Ledger? = if @saved.is_unreadable { none } else { @saved.value }

// A change to a slot that can't be read would replace it, and this tab may not have heard yet.
fn can_change() -> Bool {
  @saved.read_again()
  not @saved.is_unreadable
}

fn add(hold: Hold) -> Bool { can_change() and @saved.change(it => it.reserve(hold)) }

// Returns false, and reserves nothing, unless all of the plan's slabs are known to be free.
pub fn reserve(plan: Plan, customer: Str) -> Bool { add(Hold.of(plan, customer)) }

pub action release(hold: Hold) {
  overlap if running

  if not can_change() { return }
  @saved.change(it => it.release(hold))
  if not await toasts.show_with_button("{words.whereabouts(hold.slabs)}: back on sale.", "Undo") {
    return
  }

  if not add(hold) and @ledger is not none {
    toasts.show("That can't be undone, since a slab has been reserved again.", kind: :error)
  }
}

// Offers to go on with the reservations that can still be read.
pub action recover() {
  skip if running

  damaged = Storage.get(:local, key) else return
  kept = salvage(damaged) else stock.opening_ledger()
  names = kept.holds.map(hold => "{hold.customer} ({words.whereabouts(hold.slabs)})")
  is_agreed = await dialog.confirm(
    "Put all the other slabs back on sale?",
    detail: "Still reserved: {if names.is_empty() { "nothing" } else { names.join("; ") }}.",
    accept: "Put them on sale",
    is_destructive: true,
  )

  if is_agreed and not replace_ledger(damaged, kept) {
    toasts.show("The reservations couldn't be replaced, so nothing has changed.", kind: :error)
  }
}

// Keeps a copy of the damaged text, and leaves alone any that another tab has saved since. This
// goes around the slot, which wouldn't save a ledger that equals its default.
pub fn replace_ledger(damaged: Str, kept: Ledger) -> Bool {
  Storage.set(:local, "{key}.unread", damaged)
    and Storage.set_if_unchanged(:local, key, damaged, json.encode(kept))
}

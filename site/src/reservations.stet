// The yard's reservations, which are saved in the browser and shared by its tabs.
import storage
import widgets/toasts
import ./ledger { Hold, Ledger }
import ./plan { Plan }
import ./saved_ledger { read_ledger }
import ./stock
import ./words

live saved = storage.slot("reservations", stock.opening_ledger(), from_text: read_ledger)

pub live ledger = @saved.value

// Returns false, and reserves nothing, if one of the plan's slabs is taken.
pub fn reserve(plan: Plan, customer: Str) -> Bool {
  hold = Hold.of(plan, customer)
  @saved.change(it => it.reserve(hold))
}

pub action release(hold: Hold) {
  overlap if running

  @saved.change(it => it.release(hold))
  if not await toasts.show_with_button("{words.whereabouts(hold.slabs)}: back on sale.", "Undo") {
    return
  }

  if not @saved.change(it => it.reserve(hold)) {
    toasts.show("That can't be undone, since a slab has been reserved again.", kind: :error)
  }
}

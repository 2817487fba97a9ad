// Reads the saved reservations, which may have been edited by hand or written by another version
// of the page. A hold is never passed over in silence, since its slabs would go back on sale.
import json { Tree }
import ./ledger { Hold, Ledger }
import ./stock

// A hold that the page could have made. Any other stands for slabs that nobody can name.
spec fn is_real(hold: Hold) -> Bool {
  hold.slabs.size > 0
    and every id in hold.slabs { stock.slab_ids.has(id) and id.block == hold.slabs[0].block }
}

// Returns none unless it's clear, for every hold, whose it is and which slabs it has.
pub fn read_ledger(text: Str) -> Ledger? {
  claim if result is some(ledger) {
    every hold in ledger.holds { is_real(hold) }
  }

  var saved = try Tree.read_json(text)
  holds = (try saved.list_at("holds")).map(hold => set_unread_layout_aside(hold))
  _ = saved.put("holds", :list(holds))
  ledger = try json.try_decode<Ledger>(saved.json())
  if ledger.holds.all(hold => stock.has_in_one_block(hold.slabs)) { ledger } else { none }
}

// The holds that can still be read in a ledger that can't, or none if there's no list to look in.
pub fn salvage(text: Str) -> Ledger? {
  claim if result is some(ledger) {
    every hold in ledger.holds { is_real(hold) }
  }

  saved = try Tree.read_json(text)
  var ledger = Ledger()
  for item in try saved.list_at("holds") {
    hold = json.try_decode<Hold>(set_unread_layout_aside(item).json()) else continue
    if stock.has_in_one_block(hold.slabs) { _ = ledger.reserve(hold) }
  }

  ledger
}

// A layout that can't be read costs a hold its cut ticket, and not its slabs.
fn set_unread_layout_aside(take hold: Tree) -> Tree {
  if json.try_decode<Hold>(hold.json()) is none and hold.remove("layout") is some(layout) {
    _ = hold.put("unread_layout", layout)
  }

  hold
}

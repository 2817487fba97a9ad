// Reads the saved reservations, which may have been edited by hand or written by another version
// of the page. A hold is never passed over in silence, since its slabs would go back on sale.
import json { Tree }
import ./ledger { Hold, Ledger }
import ./stock

// A hold that the page could have made. Any other stands for slabs that nobody can name.
spec fn is_real(hold: Hold) -> Bool {
  ids = hold.slab_ids()
  ids.size > 0 and every id in ids { stock.slab_ids.has(id.whole()) and id.block == ids[0].block }
}

// Returns none unless it's clear, for every hold, whose it is and which slabs it has.
pub fn read_ledger(text: Str) -> Ledger? {
  claim if result is some(ledger) {
    every hold in ledger.holds { is_real(hold) }
  }

  var saved = try Tree.read_json(text)
  holds = (try saved.list_at("holds")).map(hold => set_unread_layout_aside(hold))
  _ = saved.put("holds", :list(holds))
  ledger = try json.try_decode<Ledger>(saved.json())
  if ledger.holds.all(hold => stock.has_in_one_block(hold.slab_ids())) { ledger } else { none }
}

// As much as can be read of a hold that's given up.
pub data Remains { customer: Text?, slabs: List<SlabRemains>, is_cut: Bool }
pub data SlabRemains { block: Int?, number: Int?, is_whole: Bool, remnant: Int? }

// If there's no list to look in, `given_up` is none, and the opening holds are the ones kept.
pub data Salvage { kept: Ledger, given_up: List<Remains>? }

// Sorts the holds of a ledger that can't be read into those that still can, and the rest.
pub fn salvage(text: Str) -> Salvage {
  claim if result.given_up is not none {
    every hold in result.kept.holds { is_real(hold) }
  }

  // Each entry of the list is either kept or told of.
  claim if Tree.read_json(text) is some(tree) and tree.list_at("holds") is some(entries) {
    result.given_up is some(lost) and result.kept.holds.size + lost.size == entries.size
  }

  saved = Tree.read_json(text) else Tree.null
  top = without_holds(copy saved)
  items = saved.list_at("holds")
    else return Salvage { kept: stock.opening_ledger().with_unknown_fields_of(top), given_up: none }
  var kept = Ledger(), given_up = List<Remains>()
  for item in items {
    hold = json.try_decode<Hold>(set_unread_layout_aside(item).json())
    is_kept = hold is some(it) and stock.has_in_one_block(it.slab_ids()) and kept.reserve(it)
    if not is_kept { given_up.push(remains_of(item)) }
  }

  Salvage { kept: kept.with_unknown_fields_of(top), given_up }
}

// What was saved has no fields to keep unless it's an object.
fn without_holds(take saved: Tree) -> Ledger {
  _ = saved.remove("holds")
  json.try_decode<Ledger>(saved.json()) else Ledger()
}

fn remains_of(hold: Tree) -> Remains {
  name = (hold.get("customer")?.as_text() else "").trim()
  entries = hold.list_at("slabs") else []
  slabs = entries.map(slab => SlabRemains {
    block: figure_at(slab, "block"),
    number: figure_at(slab, "number"),
    is_whole: slab.get("remnant") is none,
    remnant: figure_at(slab, "remnant"),
  })

  Remains {
    customer: if name.is_empty() { none } else { name },
    slabs: slabs.filter(slab => slab.block is not none or slab.number is not none),
    is_cut: hold.get("cut") is not none or entries.any(slab => slab.get("leaves") is not none),
  }
}

fn figure_at(slab: Tree, name: Str) -> Int? {
  figure = try slab.get(name)
  if figure.as_text() is some(text) { text.to_int() } else { figure.as_int() }
}

// A layout that can't be read costs a hold its cut ticket, and not its slabs.
fn set_unread_layout_aside(take hold: Tree) -> Tree {
  if json.try_decode<Hold>(hold.json()) is none and hold.remove("layout") is some(layout) {
    _ = hold.put("unread_layout", layout)
  }

  hold
}

// What's left of each slab, by the ledger's cut tickets. `stocked` has the slabs as they came.
import json
import ./geometry { Rect }
import ./ledger { HeldSlab, Hold, Ledger }
import ./offer { Offer }
import ./outline { Outline }
import ./plan { Plan }
import ./slab { Slab, SlabId }

pub type Left = stone(Frozen<Slab>) | used_up | damaged

pub fn Left.slab(self) -> Frozen<Slab>? {
  if self is :stone(slab) { slab } else { none }
}

// A hold's layout, on its stone as that was when it was reserved. This is none if it's damaged.
pub fn ticket_of(hold: Hold, ledger: Ledger, stocked: [Frozen<Slab>]) -> Offer? {
  claim if result is some(ticket) {
    ticket.plan.slabs.map(slab => slab.id) == hold.slab_ids()
      and hold.layout is some(saved)
      and ticket.plan.job == saved.job
      and ticket.plan.places == saved.places
  }

  layout = try hold.layout
  var slabs = List<Frozen<Slab>>()
  for at, id in hold.slab_ids() {
    whole = try stocked.first_where(slab => slab.id == id.whole())
    if id.is_whole() {
      slabs.push(whole)
    } else {
      edges = try (try (try layout.edges).get(at))
      if is_contradicted(id, edges, ledger) { return none }
      slabs.push(Frozen.of(try whole.remnant(id.remnant, edges)))
    }
  }

  Offer.surveying(try hold.plan_on(slabs))
}

// Whether the cut that made this remnant gave it other edges. If that record can't be read, the
// ticket's own edges stand, so that one job's damage doesn't cost the next its ticket.
fn is_contradicted(id: SlabId, edges: Rect, ledger: Ledger) -> Bool {
  ledger.holds.any(
    hold => hold.slabs.any(
      slab => slab.id().next_remnant() == id and saved_edges(slab) is some(saved) and saved != edges
    )
  )
}

fn saved_edges(slab: HeldSlab) -> Rect? { json.try_decode<Rect>((try slab.leaves).text()) }

fn was_used_up(slab: HeldSlab) -> Bool { slab.leaves?.text() == "null" }

// A remnant is saved when it's cut, and only counts while its ticket shows the same one. So damage
// to either is noticed.
pub fn left_of(whole: Frozen<Slab>, ledger: Ledger, stocked: [Frozen<Slab>]) -> Left {
  claim if ledger.last_cut_of(whole.id) is none { result == :stone(whole) }

  // What's left of a slab is just the remnant on its last cut ticket.
  claim if result is :stone(left) and ledger.last_cut_of(whole.id) is some(last_cut) {
    ticket_of(last_cut, ledger, stocked) is some(ticket) and shows(ticket, whole, left)
  }

  last_cut = ledger.last_cut_of(whole.id) else return :stone(whole)
  at = last_cut.slabs.find_where(slab => slab.id().shares_stone_with(whole.id))
    else panic("a slab's last cut has that slab")
  taken = last_cut.slabs[at]
  edges = shown_on(ticket_of(last_cut, ledger, stocked), at)
    else return if was_used_up(taken) { :used_up } else { :damaged }
  if saved_edges(taken) != edges { return :damaged }
  :stone(Frozen.of(whole.remnant(taken.id().remnant + 1, edges) else return :damaged))
}

fn shown_on(ticket: Offer?, slab: Size) -> Rect? { (try ticket).remnants[slab] }

spec fn shows(ticket: Offer, whole: Slab, remnant: Slab) -> Bool {
  any at, slab in ticket.plan.slabs {
    (remnant.id.block, remnant.id.number) == (slab.id.block, slab.id.number)
      and remnant.id.remnant == slab.id.remnant + 1
      and ticket.remnants[at] is some(edges)
      and remnant.outline == Outline.of(edges)
      and whole.remnant(remnant.id.remnant, edges) == remnant
  }
}

// What cutting this hold puts on the rack, for each of its slabs.
pub fn remnants_from(hold: Hold, ledger: Ledger, stocked: [Frozen<Slab>]) -> List<Rect?> {
  claim result.size == hold.slabs.size
  claim if ticket_of(hold, ledger, stocked) is some(ticket) {
    result == ticket.remnants
  } else {
    result.all(it => it is none)
  }

  ticket = ticket_of(hold, ledger, stocked) else return hold.slabs.map(_ => none)
  ticket.remnants
}

// Reserves a plan, unless some of its stone is taken, or is no longer what's left of its slab.
pub fn reserve(edit ledger: Ledger, plan: Plan, customer: Str, stocked: [Frozen<Slab>]) -> Bool {
  claim if result {
    every slab in plan.slabs {
      (old ledger).is_free(slab.id)
        and any whole in stocked { left_of(whole, old ledger, stocked) == :stone(slab) }
    }
  }

  plan.slabs.all(slab => is_on_rack(slab, ledger, stocked))
    and ledger.reserve(Hold.of(plan, customer))
}

// Undoes a release. `seen` is the ledger that the hold was in. A cut that left its remnant may have
// been taken back since, so unless its slabs' cuts are as they were, its stone has to be on the
// rack.
pub fn restore(edit ledger: Ledger, hold: Hold, seen: Ledger, stocked: [Frozen<Slab>]) -> Bool {
  spec has_same_cuts = every id in hold.slab_ids() {
    (old ledger).last_cut_of(id) == seen.last_cut_of(id)
  }

  claim ledger.holds == if result { old ledger.holds + [hold] } else { old ledger.holds }
  claim if has_same_cuts {
    result == every id in hold.slab_ids() { (old ledger).is_free(id) }
  }

  // Once a slab's last cut has changed, the hold only comes back on what's now left of it.
  claim if result and not has_same_cuts {
    ticket_of(hold, old ledger, stocked) is some(ticket) and every slab in ticket.plan.slabs {
      any whole in stocked { left_of(whole, old ledger, stocked) == :stone(slab) }
    }
  }

  is_there = hold.slab_ids().all(id => ledger.last_cut_of(id) == seen.last_cut_of(id))
    or (ticket_of(hold, ledger, stocked) is some(ticket)
      and ticket.plan.slabs.all(slab => is_on_rack(slab, ledger, stocked)))
  is_there and ledger.reserve(hold)
}

fn is_on_rack(slab: Frozen<Slab>, ledger: Ledger, stocked: [Frozen<Slab>]) -> Bool {
  stocked.any(
    whole => whole.id == slab.id.whole() and left_of(whole, ledger, stocked) == :stone(slab)
  )
}

// Marks a reservation as cut, unless its ticket no longer shows the remnants that were `agreed`.
pub fn mark_as_cut(
  edit ledger: Ledger,
  hold: Hold,
  agreed: [Rect?],
  stocked: [Frozen<Slab>],
) -> Bool {
  claim if result { agreed == remnants_from(hold, old ledger, stocked) }

  agreed == remnants_from(hold, ledger, stocked) and ledger.mark_as_cut(hold, agreed)
}

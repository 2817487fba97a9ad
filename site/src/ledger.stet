// Which slabs are reserved, and for whom.
import json { Json, RawJson, Unknown }
import ./job { Job }
import ./plan { Place, Plan }
import ./slab { Slab, SlabId }

// A plan as it's saved. It has to pass `Plan.checked` again before it's drawn.
pub data Layout is Json { job: Job, places: List<Place> }

// Here, in a hold and in the ledger, `rest` has the fields that a later version saved. It's not in
// SlabId, since two of those have to be equal whenever they name the same slab.
pub data HeldSlab is Json { block: Int, number: Int, rest: Unknown = Unknown.empty() }

// The holds that the yard starts with have no layout. One that was saved but can't be read is kept
// as `unread_layout`, in case someone can mend it.
pub data Hold is Json {
  customer: Text,
  slabs: List<HeldSlab>,
  layout: Layout? = none,
  unread_layout: RawJson? = none,
  rest: Unknown = Unknown.empty(),
}

pub fn Hold.new(customer: Str, ids: [SlabId]) -> Hold {
  Hold { customer, slabs: ids.map(id => HeldSlab { block: id.block, number: id.number }) }
}

pub fn Hold.slab_ids(self) -> List<SlabId> {
  claim result.size == @slabs.size and every at, slab in @slabs {
    result[at].block == slab.block and result[at].number == slab.number
  }

  @slabs.map(slab => SlabId { block: slab.block, number: slab.number })
}

pub fn Hold.of(plan: Plan, customer: Str) -> Hold {
  claim result.customer == customer and result.slab_ids() == plan.slabs.map(slab => slab.id)
  claim result.layout is some(layout) and layout.job == plan.job and layout.places == plan.places

  Hold { ..Hold(customer, plan.slab_ids()), layout: Layout { job: plan.job, places: plan.places } }
}

pub fn Hold.had_layout(self) -> Bool { @layout is not none or @unread_layout is not none }

// The saved layout on the hold's slabs, if it has one that still keeps the rules.
pub fn Hold.plan_on(self, slabs: [Frozen<Slab>]) -> Plan? {
  // A ticket never sends the saw to a slab that isn't this customer's.
  claim if result is some(plan) { plan.slabs.map(slab => slab.id) == @slab_ids() }

  // It's the layout that was reserved, for the same pieces and the same saw.
  claim if result is some(plan) {
    @layout is some(saved) and plan.job == saved.job and plan.places == saved.places
  }

  layout = try @layout
  if slabs.is_empty() or slabs.map(slab => slab.id) != @slab_ids() { return none }
  Plan.checked(layout.job, slabs, layout.places)
}

pub type Ledger { pub readonly holds: List<Hold> = [], rest: Unknown = Unknown.empty() }
  // No slab is promised twice.
  // allow(slow-guard): A yard has a few dozen slabs, and so no more holds than that.
  claim every later in 0..@holds.size {
    every earlier in 0..later {
      every id in @holds[later].slab_ids() { not @holds[earlier].slab_ids().has(id) }
    }
  }

pub Ledger is Json

pub fn Ledger.new() -> Ledger { Ledger {} }

pub fn Ledger.with_unknown_fields_of(self, other: Ledger) -> Ledger {
  Ledger { holds: @holds, rest: other.rest }
}

pub fn Ledger.is_reserved(self, id: SlabId) -> Bool {
  claim result == any hold in @holds { hold.slab_ids().has(id) }

  @holds.any(hold => hold.slab_ids().has(id))
}

pub fn Ledger.hold_on(self, id: SlabId) -> Hold? {
  @holds.first_where(hold => hold.slab_ids().has(id))
}

// Reserves all of the hold's slabs. If any is taken, it reserves none and returns false.
pub fn Ledger.reserve(edit self, hold: Hold) -> Bool {
  claim result == every id in hold.slab_ids() { not (old self).is_reserved(id) }
  claim @holds == if result { old @holds + [hold] } else { old @holds }

  if hold.slab_ids().any(id => @is_reserved(id)) { return false }
  @holds.push(hold)
  true
}

// The whole hold has to match, so a stale button can't release slabs that someone else has since
// reserved.
pub fn Ledger.release(edit self, hold: Hold) {
  claim every other in old @holds { other == hold or @holds.has(other) }
  claim every other in @holds { (old @holds).has(other) }
  claim @holds.size == old @holds.size - Int((old @holds).has(hold))

  if @holds.find(hold) is some(index) { _ = @holds.remove(index) }
}

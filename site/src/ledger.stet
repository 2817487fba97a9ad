// Which slabs are reserved, and for whom.
import json { Json, RawJson }
import ./job { Job }
import ./plan { Place, Plan }
import ./slab { Slab, SlabId }

// A plan as it's saved. It has to pass `Plan.checked` again before it's drawn.
pub data Layout is Json { job: Job, places: List<Place> }

// The holds that the yard starts with have no layout. One that was saved but can't be read is kept
// as `unread_layout`, in case someone can mend it.
pub data Hold is Json {
  customer: Text,
  slabs: List<SlabId>,
  layout: Layout? = none,
  unread_layout: RawJson? = none,
}

pub fn Hold.of(plan: Plan, customer: Str) -> Hold {
  claim result.customer == customer and result.slabs == plan.slabs.map(slab => slab.id)
  claim result.layout is some(layout) and layout.job == plan.job and layout.places == plan.places

  Hold { customer, slabs: plan.slab_ids(), layout: Layout { job: plan.job, places: plan.places } }
}

pub fn Hold.had_layout(self) -> Bool { @layout is not none or @unread_layout is not none }

// The saved layout on the hold's slabs, if it has one that still keeps the rules.
pub fn Hold.plan_on(self, slabs: [Frozen<Slab>]) -> Plan? {
  // A ticket never sends the saw to a slab that isn't this customer's.
  claim if result is some(plan) { plan.slabs.map(slab => slab.id) == @slabs }

  // It's the layout that was reserved, for the same pieces and the same saw.
  claim if result is some(plan) {
    @layout is some(saved) and plan.job == saved.job and plan.places == saved.places
  }

  layout = try @layout
  if slabs.is_empty() or slabs.map(slab => slab.id) != @slabs { return none }
  Plan.checked(layout.job, slabs, layout.places)
}

pub type Ledger { pub readonly holds: List<Hold> = [] }
  // No slab is promised twice.
  // allow(slow-guard): A yard has a few dozen slabs, and so no more holds than that.
  claim every later in 0..@holds.size {
    every earlier in 0..later {
      every id in @holds[later].slabs { not @holds[earlier].slabs.has(id) }
    }
  }

pub Ledger is Json

pub fn Ledger.new() -> Ledger { Ledger {} }

pub fn Ledger.is_reserved(self, id: SlabId) -> Bool {
  claim result == any hold in @holds { hold.slabs.has(id) }

  @holds.any(hold => hold.slabs.has(id))
}

pub fn Ledger.hold_on(self, id: SlabId) -> Hold? { @holds.first_where(hold => hold.slabs.has(id)) }

// Reserves all of the hold's slabs. If any is taken, it reserves none and returns false.
pub fn Ledger.reserve(edit self, hold: Hold) -> Bool {
  claim result == every id in hold.slabs { not (old self).is_reserved(id) }
  claim @holds == if result { old @holds + [hold] } else { old @holds }

  if hold.slabs.any(id => @is_reserved(id)) { return false }
  @holds.push(hold)
  true
}

// The whole hold has to match, so a stale button can't release slabs that someone else has since
// reserved.
pub fn Ledger.release(edit self, hold: Hold) {
  claim every other in old @holds { other == hold or @holds.has(other) }
  claim every other in @holds { (old @holds).has(other) }
  claim @holds.size == old @holds.size - Int((old @holds).has(hold))

  if @holds.find(hold) is some(index) { _ = @holds.remove(index) }
}

// Which slabs are reserved or have been cut, and for whom.
import json { Json, RawJson, Unknown }
import ./geometry { Rect }
import ./job { Job }
import ./plan { Place, Plan }
import ./slab { Slab, SlabId }

// A plan as it's saved. It has to pass `Plan.checked` again before it's drawn. If it takes any
// remnant, `edges` has that remnant's, in the order of the slabs.
pub data Layout is Json { job: Job, places: List<Place>, edges: List<Rect?>? = none }

// Here, in a hold and in the ledger, `rest` has the fields that a later version saved. It's not in
// SlabId, since two of those have to be equal whenever they name the same slab.
//
// Once the slab is cut, `leaves` has the edges of its remnant, or null if it was used up. It's kept
// as it was saved, so that damage to it costs just that remnant.
pub data HeldSlab is Json {
  block: Int,
  number: Int,
  remnant: Int? = none,
  leaves: RawJson? = none,
  rest: Unknown = Unknown.empty(),
}

pub fn HeldSlab.id(self) -> SlabId {
  SlabId { block: @block, number: @number, remnant: @remnant else 0 }
}

// A customer's stone: a reservation, or once it's sawn, what the page calls a cut job.
//
// The holds that the yard starts with have no layout. One that was saved but can't be read is kept
// as `unread_layout`, in case someone can mend it.
pub data Hold is Json {
  customer: Text,
  slabs: List<HeldSlab>,
  layout: Layout? = none,
  unread_layout: RawJson? = none,
  cut: Bool? = none,
  rest: Unknown = Unknown.empty(),
}

pub fn Hold.new(customer: Str, ids: [SlabId]) -> Hold {
  slabs = ids.map(id => HeldSlab {
    block: id.block,
    number: id.number,
    remnant: if id.is_whole() { none } else { id.remnant },
  })

  Hold { customer, slabs }
}

pub fn Hold.slab_ids(self) -> List<SlabId> {
  claim result.size == @slabs.size and every at, slab in @slabs {
    result[at].block == slab.block
      and result[at].number == slab.number
      and result[at].remnant == (slab.remnant else 0)
  }

  @slabs.map(slab => slab.id())
}

// Either mark will do, so that the loss of one can't turn sawn stone back into a reservation.
pub fn Hold.is_cut(self) -> Bool {
  @cut is not none or @slabs.any(slab => slab.leaves is not none)
}

// `remnants` has what's left of each of the slabs.
fn Hold.as_cut(self, remnants: [Rect?]) -> Hold {
  require remnants.size == @slabs.size
  claim result.is_cut() and result.slab_ids() == @slab_ids()
  claim result.customer == @customer and result.layout == @layout

  slabs = List.filled_by(@slabs.size, at => HeldSlab {
    ..@slabs[at],
    leaves: json.encode_raw(remnants[at]),
  })

  Hold { ..self, slabs, cut: true }
}

// Both marks go, whatever has become of them.
fn Hold.as_reserved(self) -> Hold {
  claim not result.is_cut() and result.slab_ids() == @slab_ids()

  Hold { ..self, slabs: @slabs.map(slab => HeldSlab { ..slab, leaves: none }), cut: none }
}

// A job that's marked as cut and taken back is just as it was, with any fields of a later version.
pub proof fn taking_back_undoes_a_cut(hold: Hold, remnants: [Rect?]) {
  require remnants.size == hold.slabs.size and not hold.is_cut()
  claim if hold.as_cut(remnants) returns marked and marked.as_reserved() returns back {
    back == hold
  }
}

// Whether this hold stands in the way of reserving that slab or remnant. A cut leaves only the
// remnants that come after what it took.
pub fn Hold.rules_out(self, id: SlabId) -> Bool {
  claim result == any held in @slab_ids() {
    held.block == id.block
      and held.number == id.number
      and (not @is_cut() or id.remnant <= held.remnant)
  }

  @slab_ids()
    .any(held => held.shares_stone_with(id) and (id.remnant <= held.remnant or not @is_cut()))
}

pub fn Hold.of(plan: Plan, customer: Str) -> Hold {
  claim result.customer == customer and result.slab_ids() == plan.slabs.map(slab => slab.id)
  claim result.layout is some(layout) and layout.job == plan.job and layout.places == plan.places

  edges: List<Rect?> =
    plan.slabs.map(slab => if slab.id.is_whole() { none } else { some(slab.outline.bounds()) })
  layout = Layout {
    job: plan.job,
    places: plan.places,
    edges: if edges.all(it => it is none) { none } else { edges },
  }

  Hold { ..Hold(customer, plan.slab_ids()), layout }
}

pub fn Hold.had_layout(self) -> Bool { @layout is not none or @unread_layout is not none }

// The saved layout on the hold's slabs, if it has one that still keeps the rules.
pub fn Hold.plan_on(self, slabs: [Frozen<Slab>]) -> Plan? {
  // A ticket never sends the saw to a slab that isn't this customer's.
  claim if result is some(plan) { plan.slabs.map(slab => slab.id) == @slab_ids() }

  // It's the layout that was reserved, for the same pieces and the same saw.
  claim if result is some(plan) {
    @layout is some(saved) and plan.job == saved.job and plan.places == saved.places
  }

  layout = try @layout
  if slabs.is_empty() or slabs.map(slab => slab.id) != @slab_ids() { return none }
  Plan.checked(layout.job, slabs, layout.places)
}

// `holds` has the cut jobs too. An earlier version of the page takes one for a reservation, and so
// doesn't offer its slabs.
pub type Ledger { pub readonly holds: List<Hold> = [], rest: Unknown = Unknown.empty() }
  // No stone is promised twice, or once it has been cut away.
  // allow(slow-guard): A yard has a few dozen slabs, and each can only be cut so many times.
  claim every later in 0..@holds.size {
    every earlier in 0..later {
      every id in @holds[later].slab_ids() { not @holds[earlier].rules_out(id) }
    }
  }

pub Ledger is Json

pub fn Ledger.new() -> Ledger { Ledger {} }

pub fn Ledger.with_unknown_fields_of(self, other: Ledger) -> Ledger {
  Ledger { holds: @holds, rest: other.rest }
}

pub fn Ledger.reservations(self) -> List<Hold> { @holds.filter(hold => not hold.is_cut()) }

pub fn Ledger.cut_holds(self) -> List<Hold> { @holds.filter(hold => hold.is_cut()) }

pub fn Hold.has_part_of(self, id: SlabId) -> Bool {
  @slab_ids().any(held => held.shares_stone_with(id))
}

// Whether that's a remnant that this hold's cut left, or a later one of the same slab.
pub fn Hold.led_to(self, id: SlabId) -> Bool { @has_part_of(id) and not @rules_out(id) }

// The holds that have reserved or cut what this one left.
pub fn Ledger.holds_on_remnants_of(self, hold: Hold) -> List<Hold> {
  @holds.filter(other => other.slab_ids().any(id => hold.led_to(id)))
}

pub fn Ledger.is_reserved(self, id: SlabId) -> Bool {
  claim result == any hold in @holds {
    not hold.is_cut()
      and any held in hold.slab_ids() { held.block == id.block and held.number == id.number }
  }

  @holds.any(hold => not hold.is_cut() and hold.has_part_of(id))
}

pub fn Ledger.hold_on(self, id: SlabId) -> Hold? {
  @holds.first_where(hold => not hold.is_cut() and hold.has_part_of(id))
}

pub fn Ledger.last_cut_of(self, id: SlabId) -> Hold? {
  claim if result is some(last) { @holds.has(last) and last.is_cut() }

  // No cut of this slab is overlooked, and none took a later remnant of it.
  claim every other in @holds {
    every taken in other.slab_ids() {
      if other.is_cut() and taken.block == id.block and taken.number == id.number {
        result is some(last) and last.rules_out(taken)
      }
    }
  }

  @holds.last_where(hold => hold.is_cut() and hold.has_part_of(id))
}

// Whether it's neither reserved nor cut away.
pub fn Ledger.is_free(self, id: SlabId) -> Bool {
  claim result == every hold in @holds { not hold.rules_out(id) }

  not @holds.any(hold => hold.rules_out(id))
}

// Reserves all of the hold's slabs. If any isn't free, it reserves none and returns false.
pub fn Ledger.reserve(edit self, hold: Hold) -> Bool {
  claim result == every id in hold.slab_ids() { (old self).is_free(id) }
  claim @holds == if result { old @holds + [hold] } else { old @holds }

  if not hold.slab_ids().all(id => @is_free(id)) { return false }
  @holds.push(hold)
  true
}

// The whole hold has to match, so a stale button can't release slabs that someone else has since
// reserved or cut.
pub fn Ledger.release(edit self, hold: Hold) -> Bool {
  claim result == ((old @holds).has(hold) and not hold.is_cut())
  claim every other in old @holds { other == hold or @holds.has(other) }
  claim every other in @holds { (old @holds).has(other) }
  claim @holds.size == old @holds.size - Int(result)

  // A release never removes a cut job.
  claim every other in old @holds { not other.is_cut() or @holds.has(other) }

  if hold.is_cut() { return false }
  _ = @holds.remove(@holds.find(hold) else return false)
  true
}

// Turns a reservation into a cut job that leaves these remnants, one for each of its slabs. As for
// a release, the whole hold has to match.
pub fn Ledger.mark_as_cut(edit self, hold: Hold, remnants: [Rect?]) -> Bool {
  require remnants.size == hold.slabs.size
  claim result == ((old @holds).has(hold) and not hold.is_cut())
  claim result or @holds == old @holds
  claim @holds.size == old @holds.size
  claim every other in old @holds { @holds.has(other) or (other == hold and not other.is_cut()) }

  // It keeps its customer, its slabs and its ticket.
  claim if result {
    any marked in @holds {
      marked.is_cut()
        and marked.customer == hold.customer
        and marked.slab_ids() == hold.slab_ids()
        and marked.layout == hold.layout
    }
  }

  if hold.is_cut() { return false }
  @holds[@holds.find(hold) else return false] = hold.as_cut(remnants)
  true
}

// Some hold has a later remnant of one of this one's slabs.
spec fn Ledger.has_hold_after(self, hold: Hold) -> Bool {
  any other in @holds {
    any id in other.slab_ids() {
      (any taken in hold.slab_ids() { taken.block == id.block and taken.number == id.number })
        and not hold.rules_out(id)
    }
  }
}

// Turns a cut job back into a reservation, unless another job has some of what it left. As for a
// release, the whole hold has to match.
pub fn Ledger.take_back(edit self, hold: Hold) -> Bool {
  claim result == ((old @holds).has(hold) and hold.is_cut() and not (old self).has_hold_after(hold))
  claim result or @holds == old @holds
  claim @holds.size == old @holds.size

  // It keeps its customer, its slabs and its ticket, and no other job changes.
  claim if result {
    any at, back in @holds {
      (old @holds)[at] == hold
        and not back.is_cut()
        and back.customer == hold.customer
        and back.slab_ids() == hold.slab_ids()
        and back.layout == hold.layout
        and every other in 0..@holds.size { other == at or @holds[other] == (old @holds)[other] }
    }
  }

  // Taking back puts nothing on sale.
  claim every id: SlabId {
    if @is_free(id) { (old self).is_free(id) }
  }

  if not hold.is_cut() or not @holds_on_remnants_of(hold).is_empty() { return false }
  @holds[@holds.find(hold) else return false] = hold.as_reserved()
  true
}

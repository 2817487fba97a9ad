// Where each piece of a job is cut. Every Plan keeps the rules of cutting, since the only way to
// make one is through `Plan.checked`. The search and the person who drags a piece only propose.
import json { Json }
import ./geometry { Rect }
import ./job { Job }
import ./slab { Slab, SlabId }

// `slab` is a position in the plan's slabs. A mirrored pair has one Place for both of its halves:
// the second is the same rectangle on the next slab, so the two can't fail to match.
pub data Place is Json { slab: Size, rect: Rect }

pub type Plan {
  pub readonly job: Job,
  pub readonly slabs: List<Frozen<Slab>>,
  pub readonly places: List<Place>,
}
  // The slabs are from one block, and none is listed twice.
  claim are_in_sawn_order(@slabs)
  // No piece is left out.
  claim @places.size == @job.pieces.size
  claim every piece in 0..@places.size { is_well_placed(@job, @slabs, @places, piece) }
  // Any two pieces on one slab have the saw's width between them.
  claim every later in 0..@places.size {
    every earlier in 0..later { are_clear(@job, @places, earlier, later) }
  }

spec fn are_in_sawn_order(slabs: [Frozen<Slab>]) -> Bool {
  every later in 0..slabs.size {
    every earlier in 0..later {
      slabs[earlier].id.block == slabs[later].id.block
        and slabs[earlier].id.number < slabs[later].id.number
    }
  }
}

// A piece has its size and vein, and is sound. So is its mirror image, on the very next slab.
spec fn is_well_placed(job: Job, slabs: [Frozen<Slab>], places: [Place], piece: Int) -> Bool {
  if not (0 <= piece < places.size and piece < job.pieces.size) { return false }
  (wanted, at, rect) = (job.pieces[piece], places[piece].slab, places[piece].rect)
  at < slabs.size
    and wanted.is_met_by(rect.extent(), slabs[at].vein)
    and slabs[at].is_sound(rect, job.kerf)
    and if wanted.is_mirrored {
      at + 1 < slabs.size
        and slabs[at + 1].id.number == slabs[at].id.number + 1
        and slabs[at + 1].extent == slabs[at].extent
        and wanted.is_met_by(rect.extent(), slabs[at + 1].vein)
        and slabs[at + 1].is_sound(rect, job.kerf)
    } else {
      true
    }
}

spec fn lies_on(job: Job, places: [Place], piece: Int, slab: Int) -> Bool {
  0 <= piece < places.size
    and piece < job.pieces.size
    and (slab == places[piece].slab
      or (job.pieces[piece].is_mirrored and slab == places[piece].slab + 1))
}

spec fn are_clear(job: Job, places: [Place], a: Int, b: Int) -> Bool {
  every slab: Int {
    if lies_on(job, places, a, slab) and lies_on(job, places, b, slab) {
      places[a].rect.is_apart(places[b].rect, job.kerf)
    }
  }
}

// Returns none if the places break any rule.
pub fn Plan.checked(job: Job, slabs: [Frozen<Slab>], places: [Place]) -> Plan? {
  claim if result is some(plan) {
    plan.job == job and plan.slabs == slabs and plan.places == places
  }

  if places.size != job.pieces.size or not check_order(slabs) { return none }
  for piece in 0..places.size {
    if not check_place(job, slabs, places, piece) { return none }
  }

  if not check_gaps(job, places) { return none }
  Plan { job, slabs, places }
}

fn check_order(slabs: [Frozen<Slab>]) -> Bool {
  claim result == are_in_sawn_order(slabs)

  for later, slab in slabs {
    id = slab.id
    if slabs[..later].any(other => other.id.block != id.block or other.id.number >= id.number) {
      return false
    }
  }

  true
}

fn check_place(job: Job, slabs: [Frozen<Slab>], places: [Place], piece: Size) -> Bool {
  require piece < places.size and piece < job.pieces.size
  claim if result { is_well_placed(job, slabs, places, piece) }

  (wanted, place) = (job.pieces[piece], places[piece])
  first = slabs.get(place.slab) else return false

  // A place that was saved may have any numbers, which could overflow as it's measured.
  if not first.has_on_face(place.rect) { return false }
  if not wanted.extents(first.vein).has(place.rect.extent()) { return false }
  if not first.can_yield(place.rect, job.kerf) { return false }
  if not wanted.is_mirrored { return true }

  second = slabs.get(place.slab + 1) else return false
  second.id.follows(first.id)
    and second.extent == first.extent
    and second.vein == first.vein
    and second.can_yield(place.rect, job.kerf)
}

fn check_gaps(job: Job, places: [Place]) -> Bool {
  require places.size == job.pieces.size
  claim if result {
    every later in 0..places.size {
      every earlier in 0..later { are_clear(job, places, earlier, later) }
    }
  }

  for later, b in places {
    for earlier, a in places[..later] {
      share_a_slab = a.slab < b.slab + job.pieces[later].count()
        and b.slab < a.slab + job.pieces[earlier].count()
      if share_a_slab and not a.rect.is_apart(b.rect, job.kerf) { return false }
    }
  }

  true
}

// The positions, in the job, of the pieces that are cut from one of the plan's slabs.
pub fn Plan.pieces_on(self, slab: Size) -> List<Size> {
  claim every piece: Size { result.has(piece) == lies_on(@job, @places, piece, slab) }

  var found = List<Size>()
  for piece, place in @places {
    if place.slab <= slab < place.slab + @job.pieces[piece].count() { found.push(piece) }
  }

  found
}

pub fn Plan.slab_ids(self) -> List<SlabId> { @slabs.map(slab => slab.id) }

// Whether this rectangle of a slab is sound, and still whole once the pieces have been cut.
pub spec fn Plan.leaves(self, slab: Int, rect: Rect) -> Bool {
  0 <= slab < @slabs.size
    and @slabs[slab].is_sound(rect, @job.kerf)
    and every piece, place in @places {
      if lies_on(@job, @places, piece, slab) { place.rect.is_apart(rect, @job.kerf) }
    }
}

pub fn Plan.can_spare(self, slab: Size, rect: Rect) -> Bool {
  require slab < @slabs.size
  claim if result { @leaves(slab, rect) }

  @slabs[slab].can_yield(rect, @job.kerf)
    and @pieces_on(slab).all(piece => @places[piece].rect.is_apart(rect, @job.kerf))
}

// Searches one block for the smallest sets of free slabs and remnants that can take a job. A job
// isn't split between blocks, since two blocks never quite match in color.
import ./job { Job, Piece }
import ./ledger { Ledger }
import ./offer { Offer }
import ./packing { pack }
import ./plan { Place, Plan }
import ./slab { Kerf, Slab, SlabId }
import ./space { Space }

// A slab's room, which is the same for every job.
pub data Survey { slab: Frozen<Slab>, on_paper: Frozen<Space>, sound: Frozen<Space> }

pub fn Survey.of(slab: Frozen<Slab>) -> Survey {
  on_paper = Space.on_paper(slab)
  Survey { slab, sound: Frozen.of(on_paper.without_flaws(slab)), on_paper: Frozen.of(on_paper) }
}

fn Survey.is_large_enough(self, piece: Piece, kerf: Kerf) -> Bool {
  room = @on_paper.inset(kerf)
  piece.extents(@slab.vein).any(extent => room.rects.any(rect => rect.fits(extent)))
}

// The pieces that none of these slabs could hold, even if it had no flaws. If there are no slabs,
// no piece is to blame.
pub fn too_big_for(slabs: [Survey], job: Job) -> List<Piece> {
  if slabs.is_empty() { return [] }
  job.pieces.filter(piece => not slabs.any(slab => slab.is_large_enough(piece, job.kerf)))
}

// `on_paper` has the slabs that would have done for the job if no slab had a flaw.
pub data Finding { offers: List<Offer> = [], on_paper: List<SlabId> = [] }

pub fn search_block(job: Job, block: [Survey], ledger: Ledger) -> Finding {
  // An offer is for the whole job, with the saw that was asked for.
  claim every offer in result.offers { offer.plan.job == job }

  if job.pieces.is_empty() { return Finding {} }
  (offers, rounds) = search_for_offers(job, block.filter(survey => ledger.is_free(survey.slab.id)))
  Finding { offers, on_paper: search_on_paper(job, rounds) }
}

// All the sets that have a certain number of whole slabs, and this many remnants.
data Round { remnants: Int, sets: List<List<Survey>> }

// Gives the offers, and the rounds that it tried, in order.
fn search_for_offers(job: Job, free: [Survey]) -> (List<Offer>, List<Round>) {
  claim every offer in result.0 { offer.plan.job == job }

  var offers = List<Offer>(), rounds = List<Round>()
  whole_count = count_whole(free)

  // A set with more whole slabs than one that does the job is only worth trying if it has fewer
  // remnants. So the search ends with the fewest whole slabs that do it alone.
  var remnant_limit = free.size - whole_count + 1
  for whole in 0..=whole_count {
    for remnants in 0..remnant_limit {
      sets = sets_of(free, whole + remnants).filter(set => count_whole(set) == whole)
      found = sets.filter_map(set => offer_from(job, set))
      rounds.push(Round { remnants, sets })
      for offer in found {
        // Two sets come to the same slabs if each has one that nothing is cut from.
        if not offers.any(other => other.plan.slab_ids() == offer.plan.slab_ids()) {
          offers.push(offer)
        }
      }

      if not found.is_empty() {
        remnant_limit = remnants
        break
      }
    }
  }

  (offers, rounds)
}

// Goes through the same rounds as if no slab had a flaw, and gives the slabs that would then have
// been offered. Here too, once a round does the job, only those with fewer remnants are tried.
fn search_on_paper(job: Job, rounds: [Round]) -> List<SlabId> {
  var on_paper = List<SlabId>(), remnant_limit = Int.max_value()
  for round in rounds {
    if round.remnants >= remnant_limit { continue }
    needed = slabs_needed_on_paper(job, round.sets)
    if not needed.is_empty() { remnant_limit = round.remnants }
    on_paper += needed
  }

  on_paper
}

fn count_whole(slabs: [Survey]) -> Int { slabs.count(survey => survey.slab.id.is_whole()) }

// Every way to choose this many of the slabs, keeping their order. A block of six has at most 20.
fn sets_of(slabs: [Survey], count: Int) -> List<List<Survey>> {
  if count == 0 { return [[]] }
  var sets = List<List<Survey>>()
  for index, first in slabs {
    for rest in sets_of(slabs[index + 1..], count - 1) { sets.push([first] + rest) }
  }

  sets
}

fn offer_from(job: Job, set: [Survey]) -> Offer? {
  claim if result is some(offer) { offer.plan.job == job }

  places = try pack(job, set.map(it => it.slab), set.map(it => it.sound))

  // The customer doesn't pay for a slab that nothing is cut from.
  used = used_slabs(job, places)
  renumbered = places.map(place => Place { ..place, slab: used.count(slab => slab < place.slab) })
  plan = try Plan.checked(job, used.map(slab => set[slab].slab), renumbered)
  Offer(plan, used.map(slab => set[slab].sound))
}

fn slabs_needed_on_paper(job: Job, sets: [List<Survey>]) -> List<SlabId> {
  var needed = List<SlabId>()
  for set in sets {
    if set.all(it => needed.has(it.slab.id)) { continue }
    places = pack(job, set.map(it => it.slab), set.map(it => it.on_paper)) else continue
    needed += used_slabs(job, places).map(slab => set[slab].slab.id)
  }

  needed
}

fn used_slabs(job: Job, places: [Place]) -> List<Int> {
  var used = List<Int>()
  for piece, place in places {
    for slab in place.slab..place.slab + job.pieces[piece].count() {
      if not used.has(slab) { used.push(slab) }
    }
  }

  used.sorted()
}

// What became of a slab in a search. One that's `flawed_partner` has no flaws of its own.
pub type Verdict =
  | offered
  | reserved(customer: Text)
  | flawed
  | flawed_partner
  | no_neighbor
  | no_room

pub fn Finding.verdict_on(self, slab: Slab, job: Job, block: [SlabId], ledger: Ledger) -> Verdict {
  // What's said of a slab is true of that slab.
  claim (result is :reserved(_)) == ledger.is_reserved(slab.id)
  claim if result == :offered {
    any offer in @offers { offer.plan.slab_ids().has(slab.id) }
  }

  claim if result == :flawed { not slab.flaws.is_empty() }
  claim if result == :no_neighbor {
    every other in block {
      if other.block == slab.id.block and (other.number - slab.id.number).abs() == 1 {
        ledger.is_reserved(other)
      }
    }
  }

  id = slab.id
  if ledger.hold_on(id) is some(hold) { return :reserved(hold.customer) }
  if @offers.any(offer => offer.plan.slab_ids().has(id)) { return :offered }
  if @on_paper.has(id) {
    return if slab.flaws.is_empty() { :flawed_partner } else { :flawed }
  }

  has_neighbor =
    block.any(other => (other.follows(id) or id.follows(other)) and not ledger.is_reserved(other))
  if job.pieces.any(piece => piece.is_mirrored) and not has_neighbor {
    :no_neighbor
  } else {
    :no_room
  }
}

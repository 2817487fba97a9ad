// Where someone has moved the pieces of layouts that aren't reserved yet. Each set of slabs keeps
// its latest arrangement, so there are only so many.
import json { Json }
import storage
import ./offer { Offer }
import ./plan { Place }
import ./slab { SlabId }

data Arrangement is Json { slabs: List<SlabId>, places: List<Place> }

live saved = storage.slot("arrangements", List<Arrangement>(), area: :unsent)

pub live is_unreadable = not @saved.has_failed and @saved.is_unreadable

// The offer as it was last arranged, if that still suits its job.
pub fn recall(searched: Offer) -> Offer {
  claim result.plan.job == searched.plan.job and result.plan.slabs == searched.plan.slabs

  kept = @saved.value.first_where(it => it.slabs == searched.plan.slab_ids()) else return searched
  searched.rearranged(kept.places) else searched
}

pub fn keep(offer: Offer) {
  latest = Arrangement { slabs: offer.plan.slab_ids(), places: offer.plan.places }
  @saved.change(all => {
    all.retain(it => it.slabs != latest.slabs)
    all.push(latest)
  })
}

pub fn forget(offer: Offer) {
  slabs = offer.plan.slab_ids()
  @saved.change(all => all.retain(it => it.slabs != slabs))
}

// Which offers are shown, and in what order.
import ./ledger { Ledger }
import ./offer { Offer }

pub table Order | label: Str {
  remnant       | "Best remnant"
  price         | "Lowest price"
}

// Opening one more slab always leaves more over, so remnants only decide between offers that take
// the same number of slabs.
fn Order.rank_of(self, offer: Offer) -> (Int, Int, Int) {
  match self {
    :remnant => (offer.plan.slabs.size, -offer.remnant_area(), offer.price())
    :price => (offer.price(), -offer.remnant_area(), 0)
  }
}

pub fn is_available(offer: Offer, ledger: Ledger) -> Bool {
  claim result == every slab in offer.plan.slabs {
    every hold in ledger.holds { not hold.slabs.has(slab.id) }
  }

  offer.plan.slabs.all(slab => not ledger.is_reserved(slab.id))
}

// Everything that the page offers comes through here. A search takes a moment, so what it found
// may include a slab that has been reserved since.
pub fn shortlist(found: [Offer], ledger: Ledger, order: Order) -> List<Offer> {
  // A reserved slab is never offered.
  claim every offer in result {
    every slab in offer.plan.slabs {
      every hold in ledger.holds { not hold.slabs.has(slab.id) }
    }
  }

  // Nothing else is dropped.
  claim is_permutation(result, found.filter(offer => is_available(offer, ledger)))
  claim every later in 1..result.size { belongs_before(result[later - 1], result[later], order) }

  found.filter(offer => is_available(offer, ledger)).sorted_by(offer => order.rank_of(offer))
}

spec fn belongs_before(a: Offer, b: Offer, order: Order) -> Bool {
  match order {
    :remnant => a.plan.slabs.size < b.plan.slabs.size
      or (a.plan.slabs.size == b.plan.slabs.size and a.remnant_area() >= b.remnant_area())
    :price => a.price() <= b.price()
  }
}

// The first offer from each block.
pub fn leaders(ranked: [Offer]) -> List<Offer> {
  claim every offer in result { ranked.has(offer) }

  var found = List<Offer>()
  for offer in ranked {
    if not found.any(other => other.block() == offer.block()) { found.push(offer) }
  }

  found
}

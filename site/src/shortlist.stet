// Which offers are shown, and in what order.
import ./ledger { Hold, Ledger }
import ./offer { Offer }
import ./plan { Plan }
import ./slab { Slab }

pub table Order | label: Str {
  remnant       | "Best remnant"
  price         | "Lowest price"
}

// Opening one more slab always leaves more over, so what's left only decides between offers that
// take the same numbers of whole slabs and of remnants.
fn Order.rank_of(self, offer: Offer) -> (Int, Int, Int, Int) {
  match self {
    :remnant => (offer.whole_slabs(), offer.plan.slabs.size, -offer.rack_gain(), offer.price())
    :price => (offer.price(), -offer.remnant_area(), 0, 0)
  }
}

// The ledger is none while it can't be read, and then any slab might be someone's. `on_rack` has
// what's left of the yard's slabs.
pub fn is_available(offer: Offer, ledger: Ledger?, on_rack: [Frozen<Slab>]) -> Bool {
  claim result == is_known_to_be_free(offer, ledger, on_rack)

  ledger is some(known)
    and offer.plan.slabs.all(slab => known.is_free(slab.id) and on_rack.has(slab))
}

spec fn is_known_to_be_free(offer: Offer, ledger: Ledger?, on_rack: [Frozen<Slab>]) -> Bool {
  ledger is some(known) and every slab in offer.plan.slabs {
    on_rack.has(slab) and every hold in known.holds { not hold.rules_out(slab.id) }
  }
}

// Everything that the page offers comes through here. A search takes a moment, so what it found
// may include a slab that has been reserved or cut since.
pub fn shortlist(
  found: [Offer],
  ledger: Ledger?,
  on_rack: [Frozen<Slab>],
  order: Order,
) -> List<Offer> {
  // Stone that's reserved or cut away is never offered.
  claim every offer in result { is_known_to_be_free(offer, ledger, on_rack) }

  // Nothing else is dropped.
  claim is_permutation(result, found.filter(offer => is_available(offer, ledger, on_rack)))
  claim is_ranked(result, order)

  found
    .filter(offer => is_available(offer, ledger, on_rack))
    .sorted_by(offer => order.rank_of(offer))
}

spec fn is_ranked(offers: [Offer], order: Order) -> Bool {
  every later in 0..offers.size {
    every earlier in 0..later { belongs_before(offers[earlier], offers[later], order) }
  }
}

spec fn belongs_before(a: Offer, b: Offer, order: Order) -> Bool {
  match order {
    :remnant => {
      if wholes_taken(a) != wholes_taken(b) { return wholes_taken(a) < wholes_taken(b) }
      if remnants_taken(a) != remnants_taken(b) { return remnants_taken(a) < remnants_taken(b) }
      a.rack_gain() > b.rack_gain() or (a.rack_gain() == b.rack_gain() and a.price() <= b.price())
    }
    :price =>
      a.price() < b.price() or (a.price() == b.price() and a.remnant_area() >= b.remnant_area())
  }
}

spec fn wholes_taken(offer: Offer) -> Int { offer.plan.slabs.count(slab => slab.id.remnant == 0) }

spec fn remnants_taken(offer: Offer) -> Int { offer.plan.slabs.size - wholes_taken(offer) }

// The first offer from each block, which is its best in the order that they were ranked by.
pub fn leaders(ranked: [Offer]) -> List<Offer> {
  claim every offer in result { ranked.has(offer) }

  // A block that has an offer is shown, and only once.
  claim every offer in ranked {
    any leader in result { leader.block() == offer.block() }
  }

  claim every later in 0..result.size {
    every earlier in 0..later { result[earlier].block() != result[later].block() }
  }

  // The leaders stay in order, and none hides a better offer from its own block.
  claim every order: Order {
    if is_ranked(ranked, order) {
      is_ranked(result, order) and are_unbeaten(result, ranked, order)
    }
  }

  var found = List<Offer>()
  for at, offer in ranked {
    // Each leader was ranked above all the offers that are still to come.
    invariant every leader in found { ranked[..at].has(leader) }

    if not found.any(other => other.block() == offer.block()) { found.push(offer) }
  }

  found
}

spec fn are_unbeaten(shown: [Offer], rivals: [Offer], order: Order) -> Bool {
  every leader in shown {
    every rival in rivals {
      if rival.block() == leader.block() { belongs_before(leader, rival, order) }
    }
  }
}

// Once a plan has been reserved, nothing that's offered has any part of its slabs.
pub proof fn reserved_plan_is_not_offered(
  plan: Plan,
  customer: Str,
  ledger: Ledger,
  found: [Offer],
  on_rack: [Frozen<Slab>],
  order: Order,
) {
  claim if Hold.of(plan, customer) returns hold
      and ledger.holds.has(hold)
      and shortlist(found, ledger, on_rack, order) returns ranked
      and leaders(ranked) returns shown {
    every offer in shown {
      every slab in offer.plan.slabs {
        every taken in plan.slabs { slab.id.whole() != taken.id.whole() }
      }
    }
  }
}

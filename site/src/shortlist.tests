import ./plan { Place, Plan }
import ./samples { crack_at, frozen, hold_of, job_of, rect, sample_remnant, sample_slab, single }
import ./slab { SlabId }

// A strip of 1000 down the left of each slab.
fn offer_on(slabs: [Slab]) -> Offer {
  job = job_of(slabs.map(_ => single(1000, 1900)))
  places = List.filled_by(slabs.size, slab => Place { slab, rect: rect(10, 10, 1010, 1910) })
  Offer.surveying(Plan.checked(job, frozen(slabs), places) else panic("the strips fit"))
}

const cheap = Slab {
  ..sample_slab(1, flaws: [crack_at(2000)]),
  id: SlabId { block: 2, number: 7 },
  stone: :emperador,
}

fn offers() -> List<Offer> {
  [
    offer_on([sample_slab(3), sample_slab(4)]),
    offer_on([sample_slab(1, flaws: [crack_at(2500)])]),
    offer_on([cheap]),
    offer_on([sample_slab(2)]),
  ]
}

fn ranked_by(found: [Offer], ledger: Ledger?, order: Order) -> List<Offer> {
  shortlist(found, ledger, found.flat_map(offer => offer.plan.slabs), order)
}

fn first_slabs(ranked: [Offer]) -> List<Int> { ranked.map(offer => offer.plan.slabs[0].id.number) }

test "fewer slabs come first, and then larger remnants" {
  ranked = ranked_by(offers(), Ledger(), :remnant)
  expect first_slabs(ranked) == [2, 1, 7, 3]
  expect first_slabs(leaders(ranked)) == [2, 7]
}

test "the rack is used up first: by whole slabs, then remnants taken, then area gained" {
  (narrow, wide) = (rect(5, 5, 1020, 1920), rect(5, 5, 2995, 1995))
  found = [
    offer_on([sample_slab(1), sample_remnant(2, narrow)]),
    offer_on([sample_slab(2)]),
    offer_on([sample_remnant(3, narrow), sample_remnant(4, narrow)]),
    // This leaves more than the next, but takes more still.
    offer_on([sample_remnant(4, wide)]),
    offer_on([Slab { ..sample_remnant(5, narrow), stone: :viola }]),
    offer_on([sample_remnant(6, narrow)]),
  ]
  expect first_slabs(ranked_by(found, Ledger(), :remnant)) == [6, 5, 4, 3, 2, 1]
  expect first_slabs(ranked_by(found, Ledger(), :price)) == [6, 5, 3, 4, 2, 1]
}

test "by price, the remnant breaks a tie" {
  expect first_slabs(ranked_by(offers(), Ledger(), :price)) == [7, 2, 1, 3]
}

test "nothing is offered while the ledger can't be read" {
  expect ranked_by(offers(), none, :remnant).is_empty()
}

test "an offer goes when any one of its slabs is reserved" {
  var ledger = Ledger()
  expect ledger.reserve(hold_of("Ada", [2, 4]))
  expect first_slabs(ranked_by(offers(), ledger, :remnant)) == [1, 7]
}

test "an offer goes when its stone is no longer what's on the rack" {
  (was, now) =
    (sample_remnant(1, rect(5, 5, 2995, 1995)), sample_remnant(1, rect(5, 5, 1995, 1995)))
  found = [offer_on([was]), offer_on([sample_slab(2)]), offer_on([sample_slab(3)])]
  expect first_slabs(shortlist(found, Ledger(), frozen([now, sample_slab(3)]), :remnant)) == [3]
}

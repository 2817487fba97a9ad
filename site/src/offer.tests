import ./job { Piece }
import ./samples { crack_at, frozen, job_of, pair, rect, sample_slab, single }
import ./slab { Slab }

fn offer_of(take pieces: List<Piece>, slabs: [Slab], places: [(Size, Rect)]) -> Offer {
  plan =
    Plan.checked(job_of(pieces), frozen(slabs), places.map(((slab, rect)) => Place { slab, rect }))
  Offer.surveying(plan else panic("the test's layout breaks a rule"))
}

test "each slab's remnant is its largest sound rectangle, past the cuts and the flaws" {
  slabs = [sample_slab(1), sample_slab(2, flaws: [crack_at(2200)])]
  offer = offer_of([pair(1000, 1900)], slabs, [(0, rect(10, 10, 1010, 1910))])
  expect offer.remnants == [rect(1014, 5, 2995, 1995), rect(1014, 5, 2196, 1995)]
  expect offer.remnant_area() == 1981 * 1990 + 1182 * 1990
}

test "a slab that's nearly used up has no remnant" {
  offer = offer_of([single(2600, 1600)], [sample_slab(1)], [(0, rect(10, 10, 2610, 1610))])
  expect offer.remnants == [none]
  expect offer.remnant_area() == 0
}

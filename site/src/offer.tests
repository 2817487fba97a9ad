import ./job { Piece }
import ./samples { crack_at, frozen, job_of, pair, rect, sample_slab, single }
import ./slab { Slab }
import ./words

fn offer_of(take pieces: List<Piece>, slabs: [Slab], places: [(Size, Rect)]) -> Offer {
  plan =
    Plan.checked(job_of(pieces), frozen(slabs), places.map(((slab, rect)) => Place { slab, rect }))
  Offer.surveying(plan else panic("the test's layout breaks a rule"))
}

test "each slab's remnant is its largest sound rectangle, past the cuts and the flaws" {
  slabs = [sample_slab(1), sample_slab(2, flaws: [crack_at(2200)])]
  offer = offer_of([pair(1000, 1900)], slabs, [(0, rect(10, 10, 1010, 1910))])
  expect offer.remnants == [rect(1014, 5, 2995, 1995), rect(1014, 5, 2196, 1995)]
  expect offer.remnant_area() == 1981 * 1990 + 1182 * 1990
}

test "a slab that's nearly used up has no remnant" {
  offer = offer_of([single(2600, 1600)], [sample_slab(1)], [(0, rect(10, 10, 2610, 1610))])
  expect offer.remnants == [none]
  expect offer.remnant_area() == 0
}

test "a moved piece stops a saw's width from its neighbor, and the remnant follows" {
  pieces: List<Piece> = [single(1000, 1900), single(1000, 1900)]
  places: List<(Size, Rect)> = [(0, rect(10, 10, 1010, 1910)), (0, rect(1500, 10, 2500, 1910))]
  var offer = offer_of(pieces, [sample_slab(1)], places)
  expect offer.remnants == [none]
  offer.move_piece(1, rect(700, 20, 1700, 1920))
  expect offer.plan.places[1].rect == rect(1014, 20, 2014, 1920)
  expect offer.remnants == [rect(2018, 5, 2995, 1995)]
}

test "a moved pair stops at a crack in its second slab" {
  slabs = [sample_slab(1), sample_slab(2, flaws: [crack_at(2200)])]
  var offer = offer_of([pair(1000, 600)], slabs, [(0, rect(10, 10, 1010, 610))])
  offer.move_piece(0, rect(1500, 300, 2500, 900))
  expect offer.plan.places[0].rect == rect(1196, 300, 2196, 900)
}

test "an offer costs what its slabs do, each at its own price" {
  slabs = [sample_slab(1), Slab { ..sample_slab(2), stone: :emperador }]
  offer = offer_of([pair(1000, 600)], slabs, [(0, rect(10, 10, 1010, 610))])
  expect offer.price() == 6 * 420 + 6 * 150
}

test "a leftover is described by the best use of any of its remnants" {
  slabs = [sample_slab(1, flaws: [crack_at(1500), crack_at(2300)]), sample_slab(2)]
  offer = offer_of([pair(1000, 1900)], slabs, [(0, rect(10, 10, 1010, 1910))])

  // A countertop of 792 × 1990 is left between the cracks, and 1981 × 1990 on the other slab.
  expect words.leftover(offer) == "Leaves 5.52 m² in 2 remnants, one enough for an island"
}

test "a slab that leaves nothing isn't counted among the remnants" {
  places: List<(Size, Rect)> = [(0, rect(10, 10, 2610, 1610)), (1, rect(10, 10, 1010, 1910))]
  offer =
    offer_of([single(2600, 1600), single(1000, 1900)], [sample_slab(1), sample_slab(2)], places)
  expect words.leftover(offer) == "Leaves 3.94 m², enough for an island"
}

test "an earlier arrangement is taken up only if it suits the job, and uses every slab" {
  (left, right) = (rect(10, 10, 1010, 610), rect(1500, 10, 2500, 610))
  pieces: List<Piece> = [single(1000, 600), single(1000, 600)]
  offer = offer_of(pieces, [sample_slab(1), sample_slab(2)], [(0, left), (1, left)])
  first = Place { slab: 0, rect: left }
  moved: List<Place> = [first, Place { slab: 1, rect: right }]
  expect offer.rearranged(moved)?.plan.places == moved
  expect offer.rearranged([first]) is none
  expect offer.rearranged([first, Place { slab: 1, rect: rect(10, 10, 910, 610) }]) is none
  expect offer.rearranged([first, Place { slab: 0, rect: right }]) is none
}

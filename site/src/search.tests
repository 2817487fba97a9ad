import random { Rng }
import ./job { Piece, Vein }
import ./samples {
  crack_at, frozen, hold_of, job_of, pair, pit, rect, sample_remnant, sample_slab, single,
}
import ./stock
import ./tight_jobs { tight_plan }

fn ledger_holding(numbers: [Int]) -> Ledger {
  var ledger = Ledger()
  expect ledger.reserve(hold_of("Ada", numbers))
  ledger
}

fn search(take pieces: List<Piece>, slabs: [Slab], reserved: [Int] = []) -> Finding {
  search_block(job_of(pieces), frozen(slabs).map(Survey.of), ledger_holding(reserved))
}

fn Finding.numbers(self) -> List<List<Int>> {
  @offers.map(offer => offer.plan.slab_ids().map(id => id.number))
}

const four = [1, 2, 3, 4].map(number => sample_slab(number))

test "a job takes as few slabs as it can" {
  large = single(2500, 1500)
  expect search([large], four).numbers() == [[1], [2], [3], [4]]
  expect search([large, large, large], four).numbers()
    == [[1, 2, 3], [1, 2, 4], [1, 3, 4], [2, 3, 4]]
  expect search([large, large, large, large, large], four).offers.is_empty()
  expect search([], four).offers.is_empty()
}

test "a job may take every slab of a block" {
  six = [1, 2, 3, 4, 5, 6]
  slabs = six.map(number => sample_slab(number))
  expect search(List<Piece>.filled(3, pair(2500, 1500)), slabs).numbers() == [six]
}

test "single pieces may skip a reserved slab, but a pair may not" {
  large = single(2500, 1500)
  expect search([large, large], four, reserved: [2]).numbers() == [[1, 3], [1, 4], [3, 4]]
  expect search([pair(2500, 1500)], four, reserved: [2]).numbers() == [[3, 4]]
}

test "a slab that gives no piece is left out of the offer" {
  slabs = [sample_slab(1), sample_slab(2, flaws: [crack_at(1500)]), sample_slab(3)]
  expect search([single(2500, 1500), single(2500, 1500)], slabs).numbers() == [[1, 3]]
}

test "two slabs that aren't neighbors are offered in place of three that are" {
  rosa = stock.blocks().first_where(block => block.number == 240) else panic("240 is in stock")
  job = job_of([
    single(1600, 900),
    single(1600, 950, vein: :either),
    single(2200, 500, vein: :either),
  ])
  finding = search_block(job, rosa.slabs.map(Survey.of), Ledger())
  expect finding.numbers().map(numbers => numbers.size).max() == 2
}

test "each slab that's passed over has its reason" {
  slabs =
    [1, 2, 3, 4, 5].map(n => sample_slab(n, flaws: if n == 5 { [pit(1500, 1000, 9)] } else { [] }))
  ids = slabs.map(slab => slab.id)
  pieces: List<Piece> = [pair(2500, 1500)]
  finding = search(pieces, slabs, reserved: [2])
  expect slabs.map(slab => finding.verdict_on(slab, job_of(pieces), ids, ledger_holding([2])))
    == [:no_neighbor, :reserved("Ada"), :offered, :offered, :flawed]

  // That other slabs would do doesn't make this one large enough.
  small = [sample_slab(1), Slab { ..sample_slab(2), vein: :vertical }]
  long: List<Piece> = [single(2500, 600)]
  expect search(long, small).verdict_on(small[1], job_of(long), ids, Ledger()) == :no_room

  huge: List<Piece> = [single(3500, 600)]
  expect search(huge, slabs).verdict_on(slabs[4], job_of(huge), ids, Ledger()) == :no_room
}

fn Finding.labels(self) -> List<Text> {
  @offers.map(offer => offer.plan.slab_ids().map(id => id.label()).join(" + "))
}

test "remnants are offered even where one whole slab would do, and so is that slab" {
  slabs = [
    sample_slab(1),
    sample_remnant(2, rect(10, 10, 1210, 710)),
    sample_remnant(3, rect(1500, 10, 2700, 710)),
    sample_slab(4),
  ]
  top = single(1000, 600)
  expect search([top], slabs).labels() == ["1-2R1", "1-3R1", "1-1", "1-4"]
  expect search([top, top], slabs).labels() == ["1-2R1 + 1-3R1", "1-1", "1-4"]
  expect search([top, single(2900, 1900)], slabs, reserved: [3, 4]).labels() == ["1-1 + 1-2R1"]

  // The two remnants are neighbors, but have no place in the block in common.
  expect search([pair(1000, 600)], slabs).labels() == ["1-1 + 1-2R1", "1-3R1 + 1-4"]
}

fn everyday_job(edit rng: Rng) -> Job {
  var pieces = List<Piece>()
  for _ in 0..rng.between(2, 5) {
    (length, width) = (rng.between(800, 2400), rng.between(400, 1100))
    vein = if rng.chance(0.7) { Vein.along } else { Vein.either }
    pieces.push(Piece { ..single(length, width, vein: vein), is_mirrored: rng.chance(0.15) })
  }

  job_of(pieces)
}

fn merit_of(offer: Offer) -> (Int, Int) { (-offer.plan.slabs.size, offer.remnant_area()) }

test "no choice of a block's slabs takes a job on fewer of them, or leaves more over" {
  set_time_limit(2m)
  block = stock.blocks()[each(0..9)]
  surveys = block.slabs.map(Survey.of)
  positions = List.filled_by(surveys.size, at => at)
  var rng = random.new(block.number)
  for _ in 0..3 {
    job = everyday_job(edit rng)
    finding = search_block(job, surveys, Ledger())
    expect Set.of(finding.numbers()).size == finding.offers.size
    best = finding.offers.map(merit_of).max()
    for bits in 1..1 << surveys.size {
      chosen = positions.filter(at => (bits >> at) & 1 == 1).map(at => surveys[at])
      if best is some((fewest, _)) and chosen.size > -fewest { continue }
      rival = offer_from(job, chosen) else continue
      expect best is some(merit) and merit >= merit_of(rival)
    }
  }
}

// Cuts about half of the block's slabs down to a sound part, at random.
fn partly_cut(edit rng: Rng, slabs: [Frozen<Slab>]) -> List<Frozen<Slab>> {
  slabs.map(slab => {
    rooms = Space.sound(slab).inset(4).rects.filter_map(room => slab.remnant(1, room))
    if rooms.is_empty() or rng.chance(0.4) { slab } else { Frozen.of(rooms[rng.below(rooms.size)]) }
  })
}

// The order of "Best remnant", short of the price: whole slabs, then remnants taken, then the area
// that the rack loses. The least of these is the best.
fn demerit_of(offer: Offer) -> (Int, Int, Int) {
  taken = offer.plan.slabs.filter(slab => slab.id.label().has('R'))
  lost = taken.sum(slab => slab.outline.bounds().area()) - offer.remnant_area()
  (offer.plan.slabs.size - taken.size, taken.size, lost)
}

test "no mix of slabs and remnants beats the search's best, and whole slabs keep their offers" {
  set_time_limit(2m)
  block = stock.blocks()[each(0..9)]
  var rng = random.new(block.number)
  for _ in 0..4 {
    surveys = partly_cut(edit rng, block.slabs).map(Survey.of)
    job = everyday_job(edit rng)
    finding = search_block(job, surveys, Ledger())
    alone = search_block(job, surveys.filter(it => it.slab.id.is_whole()), Ledger())
    expect alone.offers.all(offer => finding.offers.has(offer))
    best = finding.offers.map(demerit_of).min()
    positions = List.filled_by(surveys.size, at => at)
    for bits in 1..1 << surveys.size {
      chosen = positions.filter(at => (bits >> at) & 1 == 1).map(at => surveys[at])
      rival = offer_from(job, chosen) else continue
      if rival.plan.slabs.size < chosen.size { continue }
      expect best is some(least) and least <= demerit_of(rival)
    }
  }
}

// Gives the search just the slabs that each job was built on, in every block of the yard.
fn count_found(positions: [Int], slack: Int) -> Int {
  var rng = random.new(11), found = 0
  for block in stock.blocks() {
    slabs = positions.map(position => block.slabs[position])
    surveys = slabs.map(Survey.of)
    for _ in 0..5 {
      job = tight_plan(edit rng, slabs, slack).job
      offers = search_block(job, surveys, Ledger()).offers
      expect offers.all(offer => offer.plan.job == job)
      if not offers.is_empty() { found += 1 }
    }
  }

  found
}

// The search is greedy, so it misses some of these. Each figure is how many of 45 it finds today.
// Raise one when the search gets better, and keep README.md's totals in step.
test "most jobs that fill their slabs to the last few millimeters are found" {
  set_time_limit(2m)
  runs: List<(List<Int>, Int, Int)> = [
    ([0], 43, 45),
    ([1, 2], 41, 45),
    ([0, 2], 36, 44),
    ([3, 4, 5], 39, 45),
    ([1, 2, 3, 4], 41, 45),
  ]
  (positions, tight, roomy) = runs[each(0..5)]
  expect count_found(positions, slack: 5) >= tight
  expect count_found(positions, slack: 100) >= roomy
}

// The figure is what the search leaves today, in square millimeters, over the whole yard.
test "the search goes on past its first layout, to leave larger remnants" {
  job = job_of([
    single(1400, 550),
    single(1700, 560),
    single(900, 400, vein: :either),
    pair(820, 300),
  ])
  offers =
    stock.blocks().flat_map(block => search_block(job, block.slabs.map(Survey.of), Ledger()).offers)
  expect offers.size >= 36 and offers.sum(offer => offer.remnant_area()) >= 134_600_000
}

test "a piece is too big only if no slab has room for it and the saw, as its vein has to run" {
  slabs = frozen([sample_slab(1, flaws: [crack_at(1500)])]).map(Survey.of)
  fitting: List<Piece> = [single(2990, 1990), pair(2990, 1990), single(600, 2500, vein: :either)]
  too_big: List<Piece> = [single(2991, 600), pair(600, 1991), single(2500, 600, vein: :across)]
  expect too_big_for(slabs, job_of(fitting + too_big)) == too_big
}

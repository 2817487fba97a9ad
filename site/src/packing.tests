import ./plan { Plan }
import ./samples { crack_at, frozen, job_of, pair, pit, sample_slab, single }
import ./stock

// Whatever the packing proposes has to pass the check.
fn packs(take pieces: List<Piece>, slabs: [Slab]) -> Bool {
  job = job_of(pieces)
  places =
    pack(job, frozen(slabs), slabs.map(slab => Frozen.of(Space.sound(slab)))) else return false
  expect Plan.checked(job, frozen(slabs), places) is not none
  true
}

test "pieces fit to the millimeter, with the saw between them" {
  expect packs([single(1493, 1990), single(1493, 1990)], [sample_slab(1)])
  expect not packs([single(1494, 1990), single(1493, 1990)], [sample_slab(1)])
}

test "a crack stops a piece that the slab is large enough for, unless the piece may turn" {
  cracked = [sample_slab(1, flaws: [crack_at(1500)])]
  expect packs([single(1800, 600)], [sample_slab(1)])
  expect not packs([single(1800, 600)], cracked)
  expect packs([single(1800, 600, vein: :either)], cracked)
}

test "a pair needs one position that's sound in both slabs" {
  slabs = [
    sample_slab(1, flaws: [pit(1500, 600, 20)]),
    sample_slab(2, flaws: [pit(1500, 1400, 20)]),
  ]
  expect packs([single(2500, 1000), single(2500, 1000)], slabs)
  expect not packs([pair(2500, 1000)], slabs)
  expect packs([pair(2500, 750)], slabs)
}

test "a pair skips a gap in the block" {
  expect not packs([pair(900, 600)], [sample_slab(1), sample_slab(3)])
  expect packs([pair(900, 600)], [sample_slab(1), sample_slab(3), sample_slab(4)])
}

// Scatters pieces on two neighboring slabs wherever the rules allow, so the job is known to fit.
fn job_that_fits(edit rng: Rng, slabs: [Frozen<Slab>]) -> Job {
  var job = job_of([]), places = List<Place>()
  for _ in 0..400 {
    (length, width) = (rng.between(600, 2400), rng.between(300, 1000))
    piece = if rng.chance(0.3) { pair(length, width) } else { single(length, width) }
    corner = Point { x: rng.below(2400), y: rng.below(1600) }
    place = Place { slab: rng.below(2), rect: Rect.at(corner, piece.extents(slabs[0].vein)[0]) }
    larger = job_of(job.pieces + [piece])
    if Plan.checked(larger, slabs, places + [place]) is some(plan) {
      (job, places) = (larger, plan.places)
    }
  }

  job
}

fn count_misses(rounds: Int) -> Int {
  var rng = random.new(7), misses = 0
  for block in stock.blocks() {
    slabs = block.slabs[4..6]
    spaces = slabs.map(slab => Frozen.of(Space.sound(slab)))
    for _ in 0..rounds {
      job = job_that_fits(edit rng, slabs)
      if pack(job, slabs, spaces) is some(places) {
        expect Plan.checked(job, slabs, places) is not none
      } else {
        misses += 1
      }
    }
  }

  misses
}

test "jobs that are known to fit the yard's slabs are found" { expect count_misses(10) == 0 }

test "a piece goes on the side of a crack that saves the larger remnant" {
  crack = each(1100, 1900)
  slab = sample_slab(1, flaws: [crack_at(crack)])
  places = pack(job_of([single(1000, 1900)]), frozen([slab]), [Frozen.of(Space.sound(slab))])
    else panic("the piece fits on either side")

  expect (places[0].rect.left > crack) == (crack == 1900)
}

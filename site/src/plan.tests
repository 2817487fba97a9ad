import ./job { Piece }
import ./samples { frozen, job_of, pair, pit, rect, sample_slab, single }

fn is_accepted(take pieces: List<Piece>, slabs: [Slab], places: [(Size, Rect)]) -> Bool {
  Plan.checked(job_of(pieces), frozen(slabs), places.map(((slab, rect)) => Place { slab, rect }))
    is not none
}

const corner = rect(10, 10, 1010, 610)

test "two pieces need the saw's width between them, unless they're on different slabs" {
  pieces: List<Piece> = [single(1000, 600), single(1000, 600)]
  slabs = [sample_slab(1), sample_slab(2)]
  expect is_accepted(pieces, slabs, [(0, corner), (0, rect(1014, 10, 2014, 610))])
  expect not is_accepted(pieces, slabs, [(0, corner), (0, rect(1013, 10, 2013, 610))])
  expect is_accepted(pieces, slabs, [(0, corner), (1, corner)])
}

test "a piece that's missing, the wrong size or against its vein is refused" {
  slabs = [sample_slab(1)]
  expect not is_accepted([single(1000, 600)], slabs, [])
  expect not is_accepted([single(1000, 601)], slabs, [(0, corner)])
  expect not is_accepted([single(1000, 600, vein: :across)], slabs, [(0, corner)])
  expect is_accepted([single(600, 1000, vein: :either)], slabs, [(0, corner)])
  expect not is_accepted([single(1000, 600)], slabs, [(1, corner)])
}

test "a mirrored pair needs the next slab of the same block" {
  stranger = Slab { ..sample_slab(2), id: SlabId { block: 2, number: 2 } }
  expect is_accepted([pair(1000, 600)], [sample_slab(1), sample_slab(2)], [(0, corner)])
  expect not is_accepted([pair(1000, 600)], [sample_slab(1), sample_slab(3)], [(0, corner)])
  expect not is_accepted([pair(1000, 600)], [sample_slab(1), stranger], [(0, corner)])
  expect not is_accepted([pair(1000, 600)], [sample_slab(1)], [(0, corner)])
}

test "a flaw in either slab rules a mirrored pair out" {
  flawed = each(1, 2)
  slabs = [1, 2].map(n => sample_slab(n, flaws: if n == flawed { [pit(500, 300, 10)] } else { [] }))
  expect not is_accepted([pair(1000, 600)], slabs, [(0, corner)])
  expect is_accepted([pair(1000, 600)], slabs, [(0, rect(600, 10, 1600, 610))])
}

test "the second half of a pair takes up room on its slab" {
  slabs = [sample_slab(1), sample_slab(2)]
  expect not is_accepted([pair(1000, 600), single(1000, 600)], slabs, [(0, corner), (1, corner)])
}

test "one slab can't be listed twice to double its room" {
  slabs = [sample_slab(1), sample_slab(1)]
  expect not is_accepted([single(1000, 600), single(1000, 600)], slabs, [(0, corner), (1, corner)])
}

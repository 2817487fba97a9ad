import ./job { Piece }
import ./samples { crack_at, frozen, hold_of, job_of, pair, pit, sample_slab, single }

fn ledger_holding(numbers: [Int]) -> Ledger {
  var ledger = Ledger()
  expect ledger.reserve(hold_of("Ada", numbers))
  ledger
}

fn search(take pieces: List<Piece>, slabs: [Slab], reserved: [Int] = []) -> Finding {
  search_block(job_of(pieces), frozen(slabs).map(Survey.of), ledger_holding(reserved))
}

fn Finding.numbers(self) -> List<List<Int>> {
  @offers.map(offer => offer.plan.slab_ids().map(id => id.number))
}

const four = [1, 2, 3, 4].map(number => sample_slab(number))

test "a job takes as few slabs as it can" {
  large = single(2500, 1500)
  expect search([large], four).numbers() == [[1], [2], [3], [4]]
  expect search([large, large, large], four).numbers() == [[1, 2, 3], [2, 3, 4]]
  expect search([large, large, large, large, large], four).offers.is_empty()
  expect search([], four).offers.is_empty()
}

test "single pieces may skip a reserved slab, but a pair may not" {
  large = single(2500, 1500)
  expect search([large, large], four, reserved: [2]).numbers() == [[1, 3], [3, 4]]
  expect search([pair(2500, 1500)], four, reserved: [2]).numbers() == [[3, 4]]
}

test "a slab that gives no piece is left out of the offer" {
  slabs = [sample_slab(1), sample_slab(2, flaws: [crack_at(1500)]), sample_slab(3)]
  expect search([single(2500, 1500), single(2500, 1500)], slabs).numbers() == [[1, 3]]
}

test "each slab that's passed over has its reason" {
  slabs =
    [1, 2, 3, 4, 5].map(n => sample_slab(n, flaws: if n == 5 { [pit(1500, 1000, 9)] } else { [] }))
  ids = slabs.map(slab => slab.id)
  pieces: List<Piece> = [pair(2500, 1500)]
  finding = search(pieces, slabs, reserved: [2])
  expect ids.map(id => finding.verdict_on(id, job_of(pieces), ids, ledger_holding([2])))
    == [:no_neighbor, :reserved("Ada"), :offered, :offered, :flawed]

  huge: List<Piece> = [single(3500, 600)]
  expect search(huge, slabs).verdict_on(ids[4], job_of(huge), ids, Ledger()) == :no_room
}

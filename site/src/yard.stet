// The yard's state: its stock, and what the latest search found in it.
import worker
import ./desk
import ./job { Job, Piece }
import ./ledger { Ledger }
import ./opening
import ./rack { Left }
import ./reservations
import ./search { Finding, Survey, Verdict, search_block, too_big_for }
import ./shortlist { Order, leaders, shortlist }
import ./slab { Slab, SlabId }
import ./stock { Block }

pub live blocks = stock.blocks()

// The yard's slabs as they came, before any cut.
pub live stocked = @blocks.flat_map(block => block.slabs)

live ledger = reservations.ledger

// What's left of each slab that was stocked. Nothing is known while the ledger can't be read.
live left: Map<SlabId, Left> = if @ledger is some(seen) {
  Map.of(@stocked, slab => (slab.id, rack.left_of(slab, seen, @stocked)))
} else {
  Map()
}

pub live on_rack = @left.values().filter_map(it => it.slab())
pub live damaged = @left.keys().filter(id => @left[id] == :damaged)

pub fn left_of(id: SlabId) -> Left { @left.get(id.whole()) else :damaged }

pub fn on_rack_in(block: Block) -> List<Frozen<Slab>> {
  @on_rack.filter(slab => slab.id.block == block.number)
}

// `findings` is keyed by block number.
data Results { job: Job, ledger: Ledger, findings: Map<Int, Finding>, too_big: List<Piece> }

var results: Results? = none

// A whole slab is slow to survey, and never changes.
var surveys = Map<SlabId, Survey>()

pub var order = Order.remnant

pub live is_current =
  @results is some(results) and desk.job == results.job and @ledger == results.ledger

pub live is_searching = desk.job is not none and not @is_current
pub live has_searched = @results is some(results) and not results.job.pieces.is_empty()

live found = if @results is some(results) {
  results.findings.values().flat_map(it => it.offers)
} else {
  []
}

pub live offers = shortlist(@found, @ledger, @on_rack, @order)
pub live best_offers = leaders(@offers)

pub live too_big: List<Piece> = @results?.too_big else []

pub live ruled_out =
  @blocks.filter(block => not @offers.any(offer => offer.block() == block.number))

// While there's no job to judge a slab by, only a reserved one has a verdict.
pub fn verdict_on(block: Block, slab: Slab) -> Verdict? {
  seen = try @ledger
  if seen.hold_on(slab.id) is some(hold) { return :reserved(hold.customer) }
  latest = try @results
  if desk.job is none or latest.job.pieces.is_empty() { return none }
  ids = on_rack_in(block).map(it => it.id)
  latest.findings[block.number].verdict_on(slab, latest.job, ids, seen)
}

pub fn find_slab(id: SlabId) -> Frozen<Slab>? {
  (if id.is_whole() { @stocked } else { @on_rack }).first_where(slab => slab.id == id)
}

pub fn sort_by(order: Order) { @order = order }

// A block can take seconds, so it's searched off the page's thread. Any change starts it over.
task search {
  run while opening.is_done
  restart on desk.job, @ledger

  job = copy (desk.job else return)
  seen = copy (@ledger else return)
  if @has_searched { await sleep(150ms) }
  var findings = Map<Int, Finding>(), in_yard = List<Survey>()
  for block in copy @blocks {
    slabs = on_rack_in(block)
    known = slabs.filter_map(slab => @surveys.get(slab.id))

    // If the worker's script can't be loaded, a slow page is better than no search.
    (surveyed, finding) = await worker.run(() => survey_and_search(job, slabs, known, seen))
      else survey_and_search(job, slabs, known, seen)
    for survey in surveyed {
      if survey.slab.id.is_whole() { @surveys[survey.slab.id] = survey }
    }

    findings[block.number] = finding
    in_yard += surveyed
  }

  @results = Results { job, ledger: seen, findings, too_big: too_big_for(in_yard, job) }
}

fn survey_and_search(
  job: Job,
  slabs: [Frozen<Slab>],
  known: [Survey],
  ledger: Ledger,
) -> (List<Survey>, Finding) {
  surveyed = slabs.map(slab => known.first_where(it => it.slab.id == slab.id) else Survey.of(slab))
  (surveyed, search_block(job, surveyed, ledger))
}

// The yard's state: its stock, and what the latest search found in it.
import ./desk
import ./job { Job, Piece }
import ./ledger { Ledger }
import ./opening
import ./rack { Left }
import ./reservations
import ./search { Finding, Survey, Verdict, search_block, too_big_for }
import ./shortlist { Order, leaders, shortlist }
import ./slab { Slab, SlabId }
import ./stock { Block }

pub live blocks = stock.blocks()
pub live stocked = @blocks.flat_map(block => block.slabs)
live ledger = reservations.ledger

// What's left of each slab that was stocked. Nothing is known while the ledger can't be read.
live left: Map<SlabId, Left> = if @ledger is some(holds) {
  Map.of(@stocked, slab => (slab.id, rack.left_of(slab, holds, @stocked)))
} else {
  Map()
}

pub live on_rack = @left.values().filter_map(it => it.slab())
pub live damaged = @left.keys().filter(id => @left[id] == :damaged)

pub fn left_of(id: SlabId) -> Left { @left.get(id.whole()) else :damaged }

pub fn on_rack_in(block: Block) -> List<Frozen<Slab>> {
  @on_rack.filter(slab => slab.id.block == block.number)
}

// `findings` is keyed by block number.
data Results { job: Job, ledger: Ledger, findings: Map<Int, Finding>, too_big: List<Piece> }

var results: Results? = none
var surveys = Map<SlabId, Survey>()

pub var order = Order.remnant

pub live is_current =
  @results is some(results) and desk.job == results.job and @ledger == results.ledger

pub live is_searching = desk.job is not none and not @is_current
pub live has_searched = @results is some(results) and not results.job.pieces.is_empty()

live found = if @results is some(results) {
  results.findings.values().flat_map(it => it.offers)
} else {
  []
}

pub live offers = shortlist(@found, @ledger, @on_rack, @order)
pub live best_offers = leaders(@offers)

pub live too_big: List<Piece> = @results?.too_big else []

pub live ruled_out =
  @blocks.filter(block => not @offers.any(offer => offer.block() == block.number))

// While there's no job to judge a slab by, only a reserved one has a verdict.
pub fn verdict_on(block: Block, slab: Slab) -> Verdict? {
  holds = try @ledger
  if holds.hold_on(slab.id) is some(hold) { return :reserved(hold.customer) }
  latest = try @results
  if desk.job is none or latest.job.pieces.is_empty() { return none }
  ids = on_rack_in(block).map(it => it.id)
  latest.findings[block.number].verdict_on(slab, latest.job, ids, holds)
}

pub fn find_slab(id: SlabId) -> Frozen<Slab>? {
  (if id.is_whole() { @stocked } else { @on_rack }).first_where(slab => slab.id == id)
}

pub fn sort_by(order: Order) { @order = order }

// A whole slab is slow to survey, and never changes.
fn survey_of(slab: Frozen<Slab>) -> Survey {
  if not slab.id.is_whole() { return Survey.of(slab) }
  if not @surveys.has(slab.id) { @surveys[slab.id] = Survey.of(slab) }
  @surveys[slab.id]
}

// The search pauses before each block, so that typing stays smooth and can start it over.
task search {
  run while opening.is_done
  restart on desk.job, @ledger

  job = copy (desk.job else return)
  holds = copy (@ledger else return)
  if @has_searched { await sleep(150ms) }
  var findings = Map<Int, Finding>(), in_yard = List<Survey>()
  for block in copy @blocks {
    await sleep(1ms)
    surveyed = on_rack_in(block).map(slab => survey_of(slab))
    findings[block.number] = search_block(job, surveyed, holds)
    in_yard += surveyed
  }

  @results = Results { job, ledger: holds, findings, too_big: too_big_for(in_yard, job) }
}

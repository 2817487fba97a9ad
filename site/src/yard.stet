// The yard's state: its stock, and what the latest search found in it.
import ./desk
import ./job { Job, Piece }
import ./ledger { Ledger }
import ./reservations
import ./search { Finding, Survey, Verdict, search_block, too_big_for }
import ./shortlist { Order, leaders, shortlist }
import ./slab { Slab, SlabId }
import ./stock { Block }

pub live blocks = stock.blocks()
live ledger = reservations.ledger

// `findings` is keyed by block number.
data Results { job: Job, ledger: Ledger, findings: Map<Int, Finding>, too_big: List<Piece> }

var results: Results? = none
var surveys = Map<Int, List<Survey>>()

pub var order = Order.remnant

pub live is_current =
  @results is some(results) and desk.job == results.job and @ledger == results.ledger

pub live is_searching = desk.job is not none and not @is_current
pub live has_searched = @results is some(results) and not results.job.pieces.is_empty()

live found = if @results is some(results) {
  results.findings.values().flat_map(it => it.offers)
} else {
  []
}

pub live offers = shortlist(@found, @ledger, @order)
pub live best_offers = leaders(@offers)

pub live too_big: List<Piece> = @results?.too_big else []

pub live ruled_out =
  @blocks.filter(block => not @offers.any(offer => offer.block() == block.number))

// While there's no job to judge a slab by, only a reserved one has a verdict.
pub fn verdict_on(block: Block, slab: Slab) -> Verdict? {
  holds = try @ledger
  if holds.hold_on(slab.id) is some(hold) { return :reserved(hold.customer) }
  latest = try @results
  if desk.job is none or latest.job.pieces.is_empty() { return none }
  latest.findings[block.number].verdict_on(slab, latest.job, block.slabs.map(it => it.id), holds)
}

pub fn find_slab(id: SlabId) -> Frozen<Slab>? {
  @blocks.flat_map(block => block.slabs).first_where(slab => slab.id == id)
}

pub fn sort_by(order: Order) { @order = order }

// The search pauses before each block, so that typing stays smooth and can start it over.
task search {
  restart on desk.job, @ledger

  job = copy (desk.job else return)
  holds = copy (@ledger else return)
  if @has_searched { await sleep(150ms) }
  var findings = Map<Int, Finding>()
  for block in copy @blocks {
    await sleep(1ms)
    if not @surveys.has(block.number) { @surveys[block.number] = block.slabs.map(Survey.of) }
    findings[block.number] = search_block(job, @surveys[block.number], holds)
  }

  in_yard = @surveys.values().flat_map(block => block)
  @results = Results { job, ledger: holds, findings, too_big: too_big_for(in_yard, job) }
}

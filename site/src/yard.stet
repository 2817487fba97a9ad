// The yard's state: its stock, and what the latest search found in it.
import ./desk
import ./job { Job }
import ./ledger { Ledger }
import ./search { Finding, Survey, search_block }
import ./shortlist { Order, leaders, shortlist }
import ./stock

pub live blocks = stock.blocks()
pub live ledger = Ledger()

// `findings` is keyed by block number.
data Results { job: Job, ledger: Ledger, findings: Map<Int, Finding> }

var results: Results? = none
var surveys = Map<Int, List<Survey>>()

pub var order = Order.remnant

pub live is_current =
  @results is some(results) and desk.job == results.job and @ledger == results.ledger

pub live has_searched = @results is some(results) and not results.job.pieces.is_empty()

live found = if @results is some(results) {
  results.findings.values().flat_map(it => it.offers)
} else {
  []
}

pub live offers = shortlist(@found, @ledger, @order)
pub live best_offers = leaders(@offers)

pub fn sort_by(order: Order) { @order = order }

// The search pauses before each block, so that typing stays smooth and can start it over.
task search {
  restart on desk.job, @ledger

  job = copy (desk.job else return)
  if @has_searched { await sleep(150ms) }
  var findings = Map<Int, Finding>()
  for block in copy @blocks {
    await sleep(1ms)
    if not @surveys.has(block.number) { @surveys[block.number] = block.slabs.map(Survey.of) }
    findings[block.number] = search_block(job, @surveys[block.number], @ledger)
  }

  @results = Results { job, ledger: @ledger, findings }
}

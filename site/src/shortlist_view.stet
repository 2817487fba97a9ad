// The best offer from each block that can take the job.
import ./cut_drawing { CutDrawing }
import ./desk
import ./offer { Offer }
import ./remnant { best_use }
import ./ruled_out { RuledOut }
import ./shortlist { Order }
import ./words
import ./yard

pub view Shortlist() {
  if desk.job is none {
    <p class="empty">"Finish the piece that's marked in red, and the search will go on."</p>
    return
  }

  if desk.job?.pieces.size == 0 {
    <p class="empty">"Enter a piece's length and width to see which slabs it can be cut from."</p>
    return
  }

  if not yard.has_searched {
    <p class="empty" role="status">"Laying out the pieces…"</p>
    return
  }

  <div class="results" aria-busy={not yard.is_current}>
    <header>
      <h2 role="status">
        "{yard.best_offers.size} of {yard.blocks.size} blocks can take this job"
      </h2>
      <div class="segmented" role="group" aria-label="Order">
        for order in Order.all {
          <button aria-pressed={order == yard.order} on.click={yard.sort_by(order)}>
            {order.label}
          </button>
        }
      </div>
    </header>
    if yard.best_offers.is_empty() {
      <p class="empty">
        "Try splitting the largest piece at a seam, or letting its vein run either way."
      </p>
    } else {
      <Legend/>
    }
    <ol class="offers">
      for offer in yard.best_offers key offer.block() { <OfferCard offer={offer}/> }
    </ol>
    <RuledOut/>
  </div>
}

view Legend() {
  <ul class="legend" aria-label="Legend">
    <li class="key-cut">"Piece"</li>
    <li class="key-flaw">"Crack, pit or stain"</li>
    <li class="key-remnant">"Useful remnant"</li>
  </ul>
}

view OfferCard(offer: Offer) {
  live stone = offer.plan.slabs[0].stone

  <li class="offer" data-block={offer.block()}>
    <div class="stage"><CutDrawing offer={offer}/></div>
    <div class="summary">
      <h3>{@stone.label}</h3>
      <p class="price">{words.euros(offer.price())}</p>
      <p class="slabs">"Block {offer.block()}, {words.slab_numbers(offer.plan.slab_ids())}"</p>
      <p class="leftover" class.none={offer.remnant_area() == 0}>{describe_leftover(offer)}</p>
    </div>
  </li>
}

fn describe_leftover(offer: Offer) -> Text {
  use = offer.remnants.filter_map(remnant => best_use(try remnant)).min_by(it => Int(it))
    else return "Leaves no useful remnant"
  "Leaves {words.square_meters(offer.remnant_area())}, enough for {use.label}"
}

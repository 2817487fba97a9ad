// The best offer from each block that can take the job.
import ./arrangements
import ./cut_drawing { CutDrawing }
import ./desk
import ./offer { Offer }
import ./offer_dialog { OfferDialog }
import ./reservation_words
import ./ruled_out { RuledOut }
import ./shortlist { Order }
import ./words
import ./yard

pub view Shortlist() {
  var opened: Offer? = none

  <Results on.open={@opened = value}/>
  if @opened is some(offer) { <OfferDialog first={offer} on.close={@opened = none}/> }
}

view Results(on.open: Offer) {
  if desk.job is none {
    <p class="empty">"Finish the piece that's marked in red, and the search will go on."</p>
    return
  }

  if desk.job?.pieces.size == 0 {
    <p class="empty">"Enter a piece's length and width to see which slabs it can be cut from."</p>
    return
  }

  if not yard.has_searched {
    <p class="empty" role="status">"Laying out the pieces…"</p>
    return
  }

  <div class="results" aria-busy={not yard.is_current}>
    <header>
      <h2 role="status">
        "{yard.best_offers.size} of {yard.blocks.size} blocks can take this job"
      </h2>
      <div class="segmented" role="group" aria-label="Order">
        for order in Order.all {
          <button aria-pressed={order == yard.order} on.click={yard.sort_by(order)}>
            {order.label}
          </button>
        }
      </div>
    </header>
    if arrangements.is_unreadable {
      <p class="alert warning" role="alert">"The saved moves couldn't be read"</p>
    }
    if not yard.damaged.is_empty() {
      <p class="alert warning" role="alert">{reservation_words.damage_to(yard.damaged)}</p>
    }
    if yard.best_offers.is_empty() {
      for index, piece in yard.too_big key index {
        <p class="alert warning too-big">
          "{piece.name} is too big for every slab, whatever the flaws."
        </p>
      }
      <p class="empty">
        "Try splitting the largest piece at a seam, or letting its vein run either way."
      </p>
    } else {
      <Legend/>
    }
    <ol class="offers">
      for offer in yard.best_offers key offer.block() {
        <OfferCard searched={offer} on.open={on.open(offer)}/>
      }
    </ol>
    <RuledOut/>
  </div>
}

view Legend() {
  <ul class="legend" aria-label="Legend">
    <li class="key-cut">"Piece"</li>
    <li class="key-flaw">"Crack, pit or stain"</li>
    <li class="key-remnant">"Useful remnant"</li>
  </ul>
}

// A card is ranked as the search laid it out, but shows any moves, as the layout that it opens
// does.
view OfferCard(searched: Offer, on.open) {
  live offer = arrangements.recall(searched)
  live stone = searched.plan.slabs[0].stone

  <li class="offer" data-block={@offer.block()}>
    <div class="stage"><CutDrawing offer={@offer}/></div>
    <div class="summary">
      <h3>{@stone.label}</h3>
      <p class="price">{words.euros(@offer.price())}</p>
      <p class="slabs">{words.whereabouts(@offer.plan.slab_ids())}</p>
      <p class="leftover" class.none={@offer.remnant_area() == 0}>{words.leftover(@offer)}</p>
      if @offer.plan.places != searched.plan.places { <p class="moved">"Moved by hand"</p> }
      <button
        class="small"
        aria-label="Open {@stone.label}"
        disabled={not yard.is_current}
        on.click={on.open()}
      >
        "Open layout"
      </button>
    </div>
  </li>
}

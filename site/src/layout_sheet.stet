// One layout in full: its drawing, how its pieces will look, and its cut list.
import icons { Icon }
import ./cut_list { CutList }
import ./finished_pieces { FinishedPieces }
import ./offer { Offer }
import ./words

// `drawing` goes on the stage, and `actions` below it.
pub view LayoutSheet(offer: Offer, drawing: view(), actions: view(), on.close) {
  <header>
    <hgroup>
      <h2>{offer.plan.slabs[0].stone.label}</h2>
      <p class="slabs">
        "{words.whereabouts(offer.plan.slab_ids())} · {words.euros(offer.price())}"
      </p>
    </hgroup>
    <p class="leftover" class.none={offer.remnant_area() == 0}>{words.leftover(offer)}</p>
    <button class="ghost icon" aria-label="Close" on.click={on.close()}>
      <Icon name={icons.x}/>
    </button>
  </header>
  <div class="stage">drawing()</div>
  <div class="actions">actions()</div>
  <div class="details">
    <section>
      <h3>"As they'll look"</h3>
      <FinishedPieces plan={offer.plan}/>
    </section>
    <section>
      <h3>"Cut list"</h3>
      <CutList offer={offer}/>
      origin = if offer.plan.slabs.all(slab => slab.id.is_whole()) {
        "the slab's outermost points"
      } else {
        "a remnant's own edges or a whole slab's outermost points"
      }

      <small>"In millimeters, from {origin}, for a saw of {offer.plan.job.kerf} mm."</small>
    </section>
  </div>
}

// A block's offers, one at a time.
import widgets/dialog
import ./cut_drawing { CutDrawing }
import ./layout_sheet { LayoutSheet }
import ./offer { Offer }
import ./yard

pub view OfferDialog(first: Offer, on.close) {
  // `chosen` is as the search laid it out, and `offer` has any moves that were made since.
  var chosen = first
  var offer = first

  live choices = yard.offers.filter(other => other.block() == first.block())

  fn choose(choice: Offer) {
    if choice.plan.slab_ids() != @offer.plan.slab_ids() { (@chosen, @offer) = (choice, choice) }
  }

  <dialog.Dialog class="layout" aria-label="Layout" on.close={on.close()}>
    <LayoutSheet offer={@offer} on.close={on.close()}>
      view drawing() { <CutDrawing offer={@offer} is_movable={true} on.move={@offer.move_piece(value.piece, value.wanted)}/> }
      view actions() {
        if @choices.size > 1 {
          <div class="segmented" role="group" aria-label="Slabs in this block that fit">
            for index, choice in @choices key index {
              ids = choice.plan.slab_ids()
              <button aria-pressed={ids == @offer.plan.slab_ids()} on.click={choose(choice)}>
                {ids.map(id => id.label()).join(" + ")}
              </button>
            }
          </div>
        }
        <p class="hint">
          if @offer.plan.places == @chosen.plan.places {
            "Drag a piece to choose its veins, or use the arrow keys."
          } else {
            <button class="link" on.click={@offer = @chosen}>"Put the pieces back"</button>
          }
        </p>
      }
    </LayoutSheet>
  </dialog.Dialog>
}

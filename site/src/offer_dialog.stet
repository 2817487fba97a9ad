// A block's offers, one at a time.
import widgets/dialog
import ./cut_drawing { CutDrawing }
import ./layout_sheet { LayoutSheet }
import ./offer { Offer }
import ./yard

pub view OfferDialog(first: Offer, on.close) {
  var offer = first

  live choices = yard.offers.filter(other => other.block() == first.block())

  <dialog.Dialog class="layout" aria-label="Layout" on.close={on.close()}>
    <LayoutSheet offer={@offer} on.close={on.close()}>
      view drawing() { <CutDrawing offer={@offer}/> }
      view actions() {
        if @choices.size > 1 {
          <div class="segmented" role="group" aria-label="Slabs in this block that fit">
            for index, choice in @choices key index {
              ids = choice.plan.slab_ids()
              <button aria-pressed={ids == @offer.plan.slab_ids()} on.click={@offer = choice}>
                {ids.map(id => id.label()).join(" + ")}
              </button>
            }
          </div>
        }
      }
    </LayoutSheet>
  </dialog.Dialog>
}

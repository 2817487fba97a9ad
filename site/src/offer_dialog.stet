// A block's offers, one at a time, to adjust and to reserve.
import widgets/dialog
import ./arrangements
import ./cut_drawing { CutDrawing }
import ./desk
import ./layout_sheet { LayoutSheet }
import ./offer { Offer }
import ./reservation_actions
import ./reservations
import ./shortlist { is_available }
import ./slab { SlabId }
import ./yard

pub view OfferDialog(first: Offer, on.close) {
  // `chosen` is as the search laid it out, and `offer` has any moves that were made since.
  var chosen = first
  var offer = arrangements.recall(first)

  fn choose(choice: Offer) {
    if choice.plan.slab_ids() == @offer.plan.slab_ids() { return }
    (@chosen, @offer) = (choice, arrangements.recall(choice))
  }

  fn put_back() {
    @offer = @chosen
    arrangements.forget(@chosen)
  }

  fn reserve(customer: Str) {
    if reservation_actions.reserve(@offer.plan, customer) { on.close() }
  }

  if not is_available(@offer, reservations.ledger, yard.on_rack) {
    <Taken ids={@offer.plan.slab_ids()} on.close={on.close()}/>
    return
  }

  <dialog.Dialog class="layout" aria-label="Layout" on.close={on.close()}>
    <LayoutSheet offer={@offer} on.close={on.close()}>
      view drawing() {
        <CutDrawing
          offer={@offer}
          is_movable={true}
          on.move={@offer.move_piece(value.piece, value.wanted)}
          on.place={arrangements.keep(@offer)}
        />
      }
      view actions() {
        // Another tab, or a toast's Undo, can change the job while this is open.
        if desk.draft.mismatch_with(@offer.plan.job) is some(mismatch) {
          <p class="problem" role="alert">
            match mismatch {
              :piece_left_out => "The job has a piece that this layout leaves out."
              :piece_removed => "This layout has a piece that the job no longer has."
              :other_saw => "The saw has changed to {desk.draft.kerf} mm, and this layout is for {@offer.plan.job.kerf} mm."
            }
            " Close it to see the shortlist."
          </p>
          return
        }

        <Choices current={@offer} on.choose={choose(value)}/>
        <p class="hint">
          if @offer.plan.places == @chosen.plan.places {
            "Drag a piece, or hold an arrow key on it, to choose its veins."
          } else {
            <button class="link" on.click={put_back()}>"Put the pieces back"</button>
          }
        </p>
        <ReserveForm on.reserve={reserve(value)}/>
      }
    </LayoutSheet>
  </dialog.Dialog>
}

// The other slabs of the same block that would do for the same job.
view Choices(current: Offer, on.choose: Offer) {
  live choices =
    yard.offers.filter(it => it.block() == current.block() and it.plan.job == current.plan.job)

  if @choices.size > 1 {
    <div class="segmented" role="group" aria-label="Slabs in this block that fit">
      for index, choice in @choices key index {
        ids = choice.plan.slab_ids()
        <button aria-pressed={ids == current.plan.slab_ids()} on.click={on.choose(choice)}>
          {ids.map(id => id.label()).join(" + ")}
        </button>
      }
    </div>
  }
}

view ReserveForm(on.reserve: Text) {
  var customer = ""
  var has_tried = false

  live lacks_name = @has_tried and @customer.is_blank()

  fn submit() {
    @has_tried = true
    if @customer.is_blank() { Window.focus("customer") } else { on.reserve(@customer.trim()) }
  }

  <form on.submit={submit()}>
    <input
      id="customer"
      aria-label="Customer"
      placeholder="Customer's name"
      maxlength="60"
      autocomplete="off"
      aria-invalid={@lacks_name}
      value={edit @customer}
    />
    <button class="primary">"Reserve"</button>
    if @lacks_name {
      <p class="problem" role="alert">"Say who the slabs are for."</p>
    }
  </form>
}

view Taken(ids: [SlabId], on.close) {
  <dialog.Dialog aria-label="No longer on offer" on.close={on.close()}>
    <h2>"No longer on offer"</h2>
    if ids.any(id => yard.left_of(id) == :damaged) {
      <p>"The saved record of a slab in this layout is damaged."</p>
    } else {
      <p>"A slab in this layout has just been reserved in another tab."</p>
    }
    <button class="primary" on.click={on.close()}>"Back to the shortlist"</button>
  </dialog.Dialog>
}

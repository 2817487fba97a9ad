// The reservations and the cut jobs, each with the layout that it was made for.
import icons { Icon }
import widgets/dialog
import ./cut_drawing { CutDrawing }
import ./layout_sheet { LayoutSheet }
import ./ledger { Hold, Ledger }
import ./offer { Offer }
import ./rack
import ./reservation_actions
import ./reservation_words
import ./slab_picture { SlabPicture }
import ./words
import ./yard

pub view Reserved(ledger: Ledger) {
  <Cards label="Reservations" holds={ledger.reservations()} ledger={ledger}/>
  if ledger.reservations().is_empty() {
    <p class="empty">"Nothing is reserved. Open a layout on the shortlist to reserve its slabs."</p>
  }
  if not ledger.cut_holds().is_empty() {
    <section class="cut-jobs">
      <h2>"Cut"</h2>
      <Cards label="Cut" holds={ledger.cut_holds()} ledger={ledger}/>
    </section>
  }
}

view Cards(label: Str, holds: List<Hold>, ledger: Ledger) {
  <ul tabindex="-1" aria-label={label}>
    for hold in holds.reversed() key words.whereabouts(hold.slab_ids()) {
      <HoldCard hold={hold} ledger={ledger}/>
    }
  </ul>
}

// This takes the place of every screen while the saved reservations can't be read.
pub view Unreadable() {
  <section class="unreadable" role="alert">
    <h2>"The saved reservations can't be read"</h2>
    <p>"Any slab might be promised to someone, so none is on offer."</p>
    <button on.click={reservation_actions.ask_to_recover()}>"See which can be kept"</button>
  </section>
}

view HoldCard(hold: Hold, ledger: Ledger) {
  var is_open = false

  live slabs = hold.slab_ids().filter_map(id => yard.find_slab(id))
  live ticket = rack.ticket_of(hold, ledger, yard.stocked)
  live damaged = yard.damaged.filter(id => ledger.last_cut_of(id) == hold)

  <li class="hold">
    <div class="stage">
      if @ticket is some(ticket) {
        <CutDrawing offer={ticket}/>
      } else {
        <div class="uncut">
          for index, slab in @slabs key index { <SlabPicture slab={slab}></SlabPicture> }
        </div>
      }
    </div>
    <div class="summary">
      <hgroup>
        <h2>{hold.customer}</h2>
        <p>{yard.find_slab(hold.slab_ids()[0].whole())?.stone.label else "Unknown stone"}</p>
        <p>{words.whereabouts(hold.slab_ids())}</p>
        if hold.had_layout() and @ticket is none {
          <p class="problem">
            "Its cut ticket is damaged."
            if not hold.is_cut() { " The slabs are still reserved." }
          </p>
        }
        if not @damaged.is_empty() {
          <p class="problem">{reservation_words.damage_to(@damaged)}</p>
        }
      </hgroup>
      if @ticket is not none {
        <button
          class="small"
          aria-label="Cut ticket for {hold.customer}"
          on.click={@is_open = true}
        >
          "Cut ticket"
        </button>
      }
      if hold.is_cut() {
        <button
          class="small ghost"
          aria-label="Not cut after all for {hold.customer}"
          on.click={reservation_actions.ask_to_take_back(hold)}
        >
          "Not cut after all"
        </button>
      } else {
        <button
          class="small"
          aria-label="Mark as cut for {hold.customer}"
          on.click={reservation_actions.ask_to_cut(hold)}
        >
          "Mark as cut"
        </button>
        <button
          class="small ghost"
          aria-label="Release for {hold.customer}"
          on.click={reservation_actions.release(hold)}
        >
          "Release"
        </button>
      }
    </div>
    if @is_open and @ticket is some(ticket) {
      <TicketDialog ticket={ticket} hold={hold} on.close={@is_open = false}/>
    }
  </li>
}

view TicketDialog(ticket: Offer, hold: Hold, on.close) {
  <dialog.Dialog class="layout" aria-label="Cut ticket" on.close={on.close()}>
    <LayoutSheet offer={ticket} on.close={on.close()}>
      view drawing() { <CutDrawing offer={ticket}/> }
      view actions() {
        <p class="customer">
          "{if hold.is_cut() { "Cut" } else { "Reserved" }} for {hold.customer}"
        </p>
        <button class="primary" on.click={Window.print()}>
          <Icon name={icons.printer}/>"Print"
        </button>
      }
    </LayoutSheet>
  </dialog.Dialog>
}

import widgets/dialog
import widgets/tabs
import widgets/toasts
import ./arrangements
import ./desk
import ./job_form { JobForm }
import ./ledger { Ledger }
import ./marble { MarbleDefinitions }
import ./opening
import ./question { Questions }
import ./reservations
import ./reserved_view { Reserved, Unreadable }
import ./shortlist_view { Shortlist }
import ./yard
import ./yard_view { Racks }

// Reservations that can't be read are only given up by someone who has said yes to that.
claim before reservations.replace_unreadable(_, _) { question.ask returned true }

// Nor is a job marked as cut without one, or a cut taken back.
claim before reservations.mark_as_cut(_, _, _) { question.ask returned true }
claim before Ledger.take_back(_, _) { question.ask returned true }

// No question is asked in a way that takes an answer from before it was on screen.
claim never uses dialog.confirm except [question.ask]

// No handler goes around the functions that save. The first two save the reservations, the next one
// the job, and the last two the moves.
claim never uses Storage.set except [
  reservations.write_change,
  reservations.replace_unreadable,
  desk.save,
  arrangements.keep,
  arrangements.forget,
]

table Screen | label: Str {
  shortlist  | "Shortlist"
  racks      | "The yard"
  reserved   | "Reserved"
}

view Page() {
  <div class="app">
    <MarbleDefinitions blocks={yard.blocks}/>
    <aside>
      <hgroup>
        <h1>"Slabs for the Job"</h1>
        <p>"Enter the pieces. See which marble they can really be cut from."</p>
      </hgroup>
      if opening.is_done { <JobForm/> }
    </aside>
    <main>
      if not opening.is_done {
        <p class="empty" role="status">"Reading what was saved…"</p>
      } else if reservations.ledger is some(ledger) {
        <Screens ledger={ledger}/>
      } else {
        <Unreadable/>
      }
    </main>
    <Questions/>
    <toasts.ToastList/>
  </div>
}

view Screens(ledger: Ledger) {
  var screen = Screen.shortlist

  <tabs.Tabs
    id="screens"
    aria-label="Screens"
    items={Screen.all}
    selected={@screen}
    on.select={@screen = value}
  >
    view label(tab) {
      {tab.label}
      if tab == :reserved {
        <span class="badge">"{ledger.reservations().size}"</span>
      }
    }
  </tabs.Tabs>
  <tabs.Panel id="screens">
    match @screen {
      :shortlist => <Shortlist/>
      :racks => <Racks/>
      :reserved => <Reserved ledger={ledger}/>
    }
  </tabs.Panel>
}

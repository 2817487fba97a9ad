import widgets/tabs
import widgets/toasts
import ./job_form { JobForm }
import ./marble { MarbleDefinitions }
import ./reservations
import ./reserved_view { Reserved }
import ./shortlist_view { Shortlist }
import ./yard
import ./yard_view { Racks }

table Screen | label: Str {
  shortlist  | "Shortlist"
  racks      | "The yard"
  reserved   | "Reserved"
}

view Page() {
  var screen = Screen.shortlist

  <div class="app">
    <MarbleDefinitions blocks={yard.blocks}/>
    <aside>
      <hgroup>
        <h1>"Slabs for the Job"</h1>
        <p>"Enter the pieces. See which marble they can really be cut from."</p>
      </hgroup>
      <JobForm/>
    </aside>
    <main>
      <tabs.Tabs
        id="screens"
        aria-label="Screens"
        items={Screen.all}
        selected={@screen}
        on.select={@screen = value}
      >
        view label(tab) {
          {tab.label}
          if tab == :reserved {
            <span class="badge">"{reservations.ledger.holds.size}"</span>
          }
        }
      </tabs.Tabs>
      <tabs.Panel id="screens">
        match @screen {
          :shortlist => <Shortlist/>
          :racks => <Racks/>
          :reserved => <Reserved/>
        }
      </tabs.Panel>
    </main>
    <toasts.ToastList/>
  </div>
}

import widgets/toasts
import ./job_form { JobForm }
import ./marble { MarbleDefinitions }
import ./shortlist_view { Shortlist }
import ./yard

view Page() {
  <div class="app">
    <MarbleDefinitions blocks={yard.blocks}/>
    <aside>
      <hgroup>
        <h1>"Slabs for the Job"</h1>
        <p>"Enter the pieces. See which marble they can really be cut from."</p>
      </hgroup>
      <JobForm/>
    </aside>
    <main><Shortlist/></main>
    <toasts.ToastList/>
  </div>
}

// The job that's on the salesperson's desk, which is saved as it's typed.
import storage
import widgets/toasts
import ./draft { Draft, Row }
import ./examples { Example }
import ./slab { Kerf }

// As with reservations, `:local` is only read, for what an earlier version of the page saved there.
live earlier = storage.slot("job", first_draft())
live saved = storage.slot("job", @earlier.value, area: :unsent)

pub live draft = @saved.value
pub live job = @draft.job()

fn first_draft() -> Draft {
  var first = Draft {}
  first.replace_rows(Example.kitchen.rows())
  first
}

pub fn save(change: pure fn(edit Draft)) { @saved.change(change) }

pub fn set_kerf(kerf: Kerf) { save(it => it.kerf = kerf) }

pub fn add_row() { save(it => it.insert(it.rows.size, Row { id: 0 })) }

pub fn update_row(row: Row) {
  save(it => {
    if it.rows.find_where(other => other.id == row.id) is some(index) { it.rows[index] = row }
  })
}

pub action remove_row(id: Int) {
  overlap if running

  index = @draft.rows.find_where(row => row.id == id) else return
  row = copy @draft.rows[index]
  save(it => it.rows.retain(other => other.id != id))
  if row.is_blank() { return }
  name = if row.name.is_blank() { "the piece" } else { row.name.trim() }
  if await toasts.show_with_button("Removed {name}.", "Undo") { save(it => it.insert(index, row)) }
}

pub action start_over(example: Example?) {
  overlap if running

  before = copy @draft.rows
  rows = example?.rows() else [Row { id: 0 }]
  save(it => it.replace_rows(rows))
  if before.all(row => row.is_blank()) { return }
  if await toasts.show_with_button("Replaced the job's pieces.", "Undo") {
    save(it => it.replace_rows(before))
  }
}

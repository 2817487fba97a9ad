// The job that's on the salesperson's desk, which is saved as it's typed.
import storage
import widgets/toasts
import ./draft { Draft, Row, most_rows, read_draft }
import ./examples { Example }
import ./slab { Kerf }

// As with reservations, `:local` is only read, for what an earlier version of the page saved there.
live earlier = storage.slot("job", first_draft(), from_text: read_draft)
live saved = storage.slot("job", @earlier.value, from_text: read_draft, area: :unsent)

pub live draft = @saved.value
pub live job = @draft.job()

// Whether another job stands in for the saved one. Any change ends that, even if its save fails.
pub live is_unreadable = not @saved.has_failed
  and (@saved.is_unreadable or (@saved.found is none and @earlier.is_unreadable))

fn first_draft() -> Draft {
  var first = Draft {}
  first.replace_rows(Example.kitchen.rows())
  first
}

pub fn save(change: pure fn(edit Draft)) { @saved.change(change) }

pub fn set_kerf(kerf: Kerf) { save(it => it.kerf = kerf) }

pub fn add_row() { save(it => it.insert(it.rows.size, Row { id: 0 })) }

pub fn update_row(row: Row) {
  save(it => {
    if it.rows.find_where(other => other.id == row.id) is some(index) { it.rows[index] = row }
  })
}

pub action remove_row(id: Int) {
  overlap if running

  index = @draft.rows.find_where(row => row.id == id) else return
  row = copy @draft.rows[index]
  save(it => it.rows.retain(other => other.id != id))
  if row.is_blank() { return }
  name = if row.name.is_blank() { "the piece" } else { row.name.trim() }
  var notice = "Removed {name}."
  while await toasts.show_with_button(notice, "Undo") {
    if @draft.rows.size < most_rows {
      save(it => it.insert(index, row))
      return
    }

    notice = "The job is full. Remove a piece to put {name} back."
  }
}

pub action start_over(example: Example?) {
  overlap if running

  var replaced = swap_rows(example?.rows() else [Row { id: 0 }])
  fresh = copy @draft.rows

  // An Undo that takes away anything that was typed can be undone in its turn.
  while replaced != fresh and not replaced.all(row => row.is_blank()) {
    if not await toasts.show_with_button("Replaced the job's pieces.", "Undo") { return }
    replaced = swap_rows(replaced)
  }
}

// Returns the rows that were there.
fn swap_rows(rows: [Row]) -> List<Row> {
  before = copy @draft.rows
  save(it => it.replace_rows(rows))
  before
}

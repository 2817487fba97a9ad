// The form in which the salesperson enters a job.
import icons { Icon }
import widgets/menus
import ./desk
import ./draft { Row, most_rows, read_side }
import ./examples { Example }
import ./job { Vein }
import ./slab { widest_kerf }
import ./words

pub view JobForm() {
  fn add_piece() {
    desk.add_row()
    if desk.draft.rows.last() is some(row) { Window.focus("name-{row.id}") }
  }

  <section aria-label="The job" tabindex="-1">
    <header>
      <h2>"The job"</h2>
      <ExampleMenu/>
    </header>
    if desk.is_unreadable {
      <p class="alert warning" role="alert">"The saved job couldn't be read"</p>
    }
    <ol>
      for index, row in desk.draft.rows {
        <PieceFields row={row} number={index + 1} letter={desk.draft.letter_at(index)}/>
      }
    </ol>
    <button disabled={desk.draft.rows.size >= most_rows} on.click={add_piece()}>
      <Icon name={icons.plus}/>"Add a piece"
    </button>
    <label class="saw">
      <span>"Saw width"</span>
      <input
        type="range"
        aria-label="Saw width"
        min="1"
        max={widest_kerf}
        value={desk.draft.kerf}
        on.input={desk.set_kerf(value)}
      />
      <output>"{desk.draft.kerf} mm"</output>
    </label>
    if desk.job is some(job) and not job.pieces.is_empty() {
      count = job.pieces.sum(piece => piece.count())
      <p class="total">
        "{count.with_noun("piece", "pieces")} to cut, {words.square_meters(job.area())} in all"
      </p>
    }
  </section>
}

view ExampleMenu() {
  <menus.Menu class="ghost small">
    view label() { "Start from" <Icon name={icons.chevron_down}/> }
    <menus.MenuItem on.click={desk.start_over(none)}>"An empty job"</menus.MenuItem>
    for example in Example.all {
      <menus.MenuItem on.click={desk.start_over(example)}>{example.label}</menus.MenuItem>
    }
  </menus.Menu>
}

view PieceFields(row: Row, number: Int, letter: Text?) {
  <li>
    <div class="title">
      <span class="letter" class.unused={letter is none}>{letter else ""}</span>
      <input
        id="name-{row.id}"
        aria-label="Name of piece {number}"
        placeholder="Name"
        maxlength="40"
        autocomplete="off"
        value={row.name}
        on.input={desk.update_row(Row { ..row, name: value })}
      />
      <button
        class="ghost icon small"
        aria-label="Remove piece {number}"
        on.click={desk.remove_row(row.id)}
      >
        <Icon name={icons.x}/>
      </button>
    </div>
    <div class="fields">
      <SideField
        label="Length"
        number={number}
        text={row.length}
        on.type={desk.update_row(Row { ..row, length: value })}
      />
      <SideField
        label="Width"
        number={number}
        text={row.width}
        on.type={desk.update_row(Row { ..row, width: value })}
      />
      <label>
        <span>"Vein"</span>
        <select
          aria-label="Vein of piece {number}"
          value={row.vein}
          on.change={desk.update_row(Row { ..row, vein: value })}
        >
          for vein in Vein.all { <option value={vein.name}>{vein.label}</option> }
        </select>
      </label>
    </div>
    <label class="mirror">
      <input
        type="checkbox"
        aria-label="Mirrored pair of piece {number}"
        checked={row.is_mirrored}
        on.change={desk.update_row(Row { ..row, is_mirrored: checked })}
      />
      "Mirrored pair: cut two that match"
    </label>
    if row.problem() is some(problem) { <p class="problem" role="status">{problem}</p> }
  </li>
}

view SideField(label: Str, number: Int, text: Text, on.type: Text) {
  <label>
    <span>"{label}, mm"</span>
    <input
      inputmode="numeric"
      autocomplete="off"
      aria-label="{label} of piece {number}"
      aria-invalid={not text.is_blank() and read_side(text) is none}
      value={text}
      on.input={on.type(value)}
    />
  </label>
}

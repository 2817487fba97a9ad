// The table that the sawyer works from.
import fields
import extra/data_table
import ./plan { Plan }
import ./words

// `left` and `top` are measured on the polished face, from the slab's outermost points. `size`
// is as it was ordered, and `across` and `down` are as the piece lies.
data Line {
  mark: Text,
  name: Text,
  size: Text,
  vein: Text,
  slab: Text,
  left: Int,
  top: Int,
  across: Int,
  down: Int,
}

pub Line is fields.Fields

fn lines_of(plan: Plan) -> List<Line> {
  var lines = List<Line>()
  for index, slab in plan.slabs {
    bounds = slab.on_face(slab.outline.bounds())
    for position in plan.pieces_on(index) {
      piece = plan.job.pieces[position]
      rect = slab.on_face(plan.places[position].rect)
      lines.push(Line {
        mark: words.mark(plan, position, index),
        name: piece.name,
        size: "{piece.length} × {piece.width}",
        vein: piece.vein.label,
        slab: slab.id.label(),
        left: rect.left - bounds.left,
        top: rect.top - bounds.top,
        across: rect.width(),
        down: rect.height(),
      })
    }
  }

  lines
}

pub view CutList(plan: Plan) {
  live columns = [
    data_table.column("mark", "Mark"),
    data_table.column("name", "Piece", cell_class: "wrap"),
    data_table.column("size", "Size", sortable: false),
    data_table.column("vein", "Vein", sortable: false),
    data_table.column("slab", "Slab"),
    data_table.column("left", "From left", numeric: true),
    data_table.column("top", "From top", numeric: true),
    data_table.column("across", "Across", sortable: false, numeric: true),
    data_table.column("down", "Down", sortable: false, numeric: true),
  ]
  live table = data_table.table(
    lines_of(plan),
    line => line.mark,
    @columns,
    default_sort: "mark",
    is_paged: false,
  )

  <div><data_table.Table table={@table} label="Cut list"/></div>
}

// The table that the sawyer works from.
import fields
import extra/data_table
import ./geometry { Rect }
import ./offer { Offer }
import ./job { Vein }
import ./slab { Slab }
import ./words

// `left` and `top` are measured on the polished face, from the slab's outermost points. `size`
// is as it was ordered, and `across` and `down` are as the piece lies.
data Line {
  mark: Text,
  name: Text,
  size: Text,
  vein: Text,
  slab: Text,
  left: Int,
  top: Int,
  across: Int,
  down: Int,
}

pub Line is fields.Fields

fn Line.new(mark: Str, name: Str, size: Str, vein: Vein, slab: Slab, rect: Rect) -> Line {
  (seen, bounds) = (slab.on_face(rect), slab.on_face(slab.outline.bounds()))
  Line {
    mark,
    name,
    size,
    vein: vein.label,
    slab: slab.id.label(),
    left: seen.left - bounds.left,
    top: seen.top - bounds.top,
    across: rect.width(),
    down: rect.height(),
  }
}

// The pieces come first, by their marks, and then the remnants that the sawyer has to save.
fn lines_of(offer: Offer) -> List<Line> {
  plan = offer.plan
  var pieces = List<Line>(), remnants = List<Line>()
  for index, slab in plan.slabs {
    for position in plan.pieces_on(index) {
      piece = plan.job.pieces[position]
      (mark, size) = (words.mark(plan, position, index), "{piece.length} × {piece.width}")
      pieces.push(Line(mark, piece.name, size, piece.vein, slab, plan.places[position].rect))
    }

    if offer.remnants[index] is some(rect) { remnants.push(remnant_line(slab, rect)) }
  }

  pieces.sorted_by(line => line.mark) + remnants
}

fn remnant_line(slab: Slab, rect: Rect) -> Line {
  (length, width) = (max(rect.width(), rect.height()), min(rect.width(), rect.height()))
  is_along = length == if slab.vein == :horizontal { rect.width() } else { rect.height() }
  vein = if is_along { Vein.along } else { Vein.across }
  Line(slab.id.next_remnant().label(), "Remnant", "{length} × {width}", vein, slab, rect)
}

pub view CutList(offer: Offer) {
  live columns = [
    data_table.column("mark", "Mark"),
    data_table.column("name", "Piece", cell_class: "wrap"),
    data_table.column("size", "Size", sortable: false),
    data_table.column("vein", "Vein", sortable: false),
    data_table.column("slab", "Slab"),
    data_table.column("left", "From left", numeric: true),
    data_table.column("top", "From top", numeric: true),
    data_table.column("across", "Across", sortable: false, numeric: true),
    data_table.column("down", "Down", sortable: false, numeric: true),
  ]
  live table = data_table.table(lines_of(offer), line => line.mark, @columns, is_paged: false)

  <div><data_table.Table table={@table} label="Cut list"/></div>
}

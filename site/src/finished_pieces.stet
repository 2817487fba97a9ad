// Shows the pieces as they'll come off the saw. A single piece has its length across, and a
// mirrored pair is joined at its seam.
import ./geometry { Rect }
import ./marble { Marble }
import ./plan { Plan }
import ./slab { Slab }
import ./words

pub view FinishedPieces(plan: Plan) {
  <ul>
    for position, place in plan.places key position {
      piece = plan.job.pieces[position]
      is_rotated =
        not piece.is_mirrored and piece.stands(place.rect.extent(), plan.slabs[place.slab].vein)
      <li style.--span={if is_rotated { piece.length } else { place.rect.width() * piece.count() }}>
        <div class="halves">
          for index in place.slab..place.slab + piece.count() {
            <Cutout slab={plan.slabs[index]} rect={place.rect} is_rotated={is_rotated}/>
          }
        </div>
        <span><b>{words.letter(position)}</b>" {piece.name}"</span>
      </li>
    }
  </ul>
}

view Cutout(slab: Slab, rect: Rect, is_rotated: Bool) {
  // A quarter turn takes (x, y) to (-y, x).
  frame = if is_rotated {
    Rect { left: -rect.bottom, top: rect.left, right: -rect.top, bottom: rect.right }
  } else {
    rect
  }

  <svg
    class="cutout"
    class.turned={slab.is_turned_over()}
    viewBox="{frame.left} {frame.top} {frame.width()} {frame.height()}"
    aria-hidden="true"
  >
    if is_rotated {
      <g transform="rotate(90)"><Marble slab={slab}/></g>
    } else {
      <Marble slab={slab}/>
    }
  </svg>
}

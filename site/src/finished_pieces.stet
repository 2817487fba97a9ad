// Shows the pieces as they'll come off the saw, with each mirrored pair joined at its seam.
import ./geometry { Rect }
import ./marble { Marble }
import ./plan { Plan }
import ./slab { Slab }
import ./words

pub view FinishedPieces(plan: Plan) {
  <ul>
    for position, place in plan.places key position {
      piece = plan.job.pieces[position]
      <li style.--span={place.rect.width() * piece.count()}>
        <div class="halves">
          for index in place.slab..place.slab + piece.count() {
            <Cutout slab={plan.slabs[index]} rect={place.rect}/>
          }
        </div>
        <span><b>{words.letter(position)}</b>" {piece.name}"</span>
      </li>
    }
  </ul>
}

view Cutout(slab: Slab, rect: Rect) {
  <svg
    class="cutout"
    class.turned={slab.is_turned_over()}
    viewBox="{rect.left} {rect.top} {rect.width()} {rect.height()}"
    aria-hidden="true"
  >
    <Marble slab={slab}/>
  </svg>
}

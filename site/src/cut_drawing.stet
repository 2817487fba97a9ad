// Draws an offer's slabs side by side, with each cut and remnant on the stone.
import ./geometry { Rect }
import ./offer { Offer }
import ./slab_picture { SlabPicture }
import ./words

pub view CutDrawing(offer: Offer) {
  <div class="easel" data-slabs={min(offer.plan.slabs.size, 5)}>
    for index, slab in offer.plan.slabs key slab.id.label() {
      pieces = offer.plan.pieces_on(index)
      <figure>
        <SlabPicture slab={slab} cuts={pieces.map(piece => offer.plan.places[piece].rect)}>
          if offer.remnants[index] is some(rect) { <Remnant rect={slab.on_face(rect)}/> }
          for piece in pieces {
            <Cut
              rect={slab.on_face(offer.plan.places[piece].rect)}
              mark={words.mark(offer.plan, piece, index)}
            />
          }
        </SlabPicture>
        <figcaption>{slab.id.label()}</figcaption>
      </figure>
    }
  </div>
}

view Cut(rect: Rect, mark: Str) {
  <g class="cut" data-mark={mark}>
    <Frame rect={rect}/>
    <g class="tag" transform={to_center(rect)}><circle/><text>{mark}</text></g>
  </g>
}

view Remnant(rect: Rect) {
  <g class="remnant">
    <Frame rect={rect}/>
    <text transform={to_center(rect)}>{words.square_meters(rect.area())}</text>
  </g>
}

view Frame(rect: Rect) {
  <rect x={rect.left} y={rect.top} width={rect.width()} height={rect.height()}/>
}

fn to_center(rect: Rect) -> Text {
  "translate({(rect.left + rect.right) / 2} {(rect.top + rect.bottom) / 2})"
}

// Draws an offer's slabs side by side, with each cut and remnant on the stone.
import ./geometry { Rect }
import ./moving { Move, dragging, nudging }
import ./offer { Offer }
import ./slab_picture { SlabPicture }
import ./words

// `on.place` follows the last move of a drag, and each move by a key.
pub view CutDrawing(offer: Offer, is_movable: Bool = false, on.move: Move, on.place) {
  <div class="easel" class.movable={is_movable} data-slabs={offer.plan.slabs.size}>
    for index, slab in offer.plan.slabs key slab.id.label() {
      <SlabWithCuts
        offer={offer}
        index={index}
        is_movable={is_movable}
        on.move={on.move(value)}
        on.place={on.place()}
      />
    }
  </div>
}

view SlabWithCuts(offer: Offer, index: Size, is_movable: Bool, on.move: Move, on.place) {
  live slab = offer.plan.slabs[index]
  live pieces = offer.plan.pieces_on(index)
  live drag = dragging(@slab, on.move: on.move(value), on.place: on.place())
  live keys = nudging(@slab, on.move: on.move(value), on.place: on.place())

  fn rect_of(piece: Size) -> Rect { offer.plan.places[piece].rect }

  <figure>
    <SlabPicture
      slab={@slab}
      cuts={@pieces.map(piece => offer.plan.places[piece].rect)}
      on.pointermove={@drag.follow(event)}
      on.pointerup={@drag.let_go(event, puts_back: false)}
      on.pointercancel={@drag.let_go(event, puts_back: true)}
    >
      if offer.remnants[index] is some(rect) { <Remnant rect={@slab.on_face(rect)}/> }
      for piece in @pieces {
        mark = words.mark(offer.plan, piece, index)
        rect = @slab.on_face(offer.plan.places[piece].rect)
        if is_movable {
          // An element only keeps the pointer beyond its own edges if it has an `on.pointermove`.
          // This one is empty, since the moves bubble up to the picture.
          <Cut
            rect={rect}
            mark={mark}
            role="button"
            tabindex="0"
            aria-label="Move {mark}"
            on.pointerdown={if @drag.grab(piece, rect_of(piece), event) { @keys.forget_presses() }}
            on.pointermove={}
            on.touchmove={@drag.stop_scrolling(event.handle)}
            on.keydown={@keys.press(piece, rect_of(piece), event)}
            on.blur={@keys.forget_presses()}
          />
        } else {
          <Cut rect={rect} mark={mark}/>
        }
      }
    </SlabPicture>
    <figcaption>{@slab.id.label()}</figcaption>
  </figure>
}

view Cut(rect: Rect, mark: Str, ...g) {
  <g class="cut" data-mark={mark} ...>
    <Frame rect={rect}/>
    <g class="tag" transform={to_center(rect)} style.--room="{min(rect.width(), rect.height())}px">
      <circle/>
      <text>{mark}</text>
    </g>
  </g>
}

view Remnant(rect: Rect) {
  <g class="remnant">
    <Frame rect={rect}/>
    <text transform={to_center(rect)}>{words.square_meters(rect.area())}</text>
  </g>
}

view Frame(rect: Rect) {
  <rect x={rect.left} y={rect.top} width={rect.width()} height={rect.height()}/>
}

fn to_center(rect: Rect) -> Text {
  "translate({(rect.left + rect.right) / 2} {(rect.top + rect.bottom) / 2})"
}

// Draws an offer's slabs side by side, with each cut and remnant on the stone.
import browser
import ./geometry { Rect }
import ./offer { Offer }
import ./slab_picture { SlabPicture }
import ./words

// Where someone would like a piece to be, in the block's measurements.
pub data Move { piece: Size, wanted: Rect }

// `on.place` follows the last move of a drag, and each move by a key.
pub view CutDrawing(offer: Offer, is_movable: Bool = false, on.move: Move, on.place) {
  <div class="easel" class.movable={is_movable} data-slabs={offer.plan.slabs.size}>
    for index, slab in offer.plan.slabs key slab.id.label() {
      <SlabWithCuts
        offer={offer}
        index={index}
        is_movable={is_movable}
        on.move={on.move(value)}
        on.place={on.place()}
      />
    }
  </div>
}

// A piece that's being dragged: where it was, and where the pointer took hold of it.
data Grip { piece: Size, start: Rect, pointer: Int, client_x: F64, client_y: F64 }

// Presses of the arrow keys add up, as a drag does, so they too can take a piece past an obstacle.
data Push { start: Rect, dx: Int = 0, dy: Int = 0 }

view SlabWithCuts(offer: Offer, index: Size, is_movable: Bool, on.move: Move, on.place) {
  var grip: Grip? = none

  // This is of the piece that has the focus.
  var push: Push? = none

  live slab = offer.plan.slabs[index]
  live pieces = offer.plan.pieces_on(index)

  fn rect_of(piece: Size) -> Rect { offer.plan.places[piece].rect }

  // The shift is as it's seen, so it's the other way round on a slab that's turned over.
  fn shift(piece: Size, from: Rect, dx: Int, dy: Int) {
    on.move(Move { piece, wanted: @slab.on_face(@slab.on_face(from).shifted(dx, dy)) })
  }

  fn grab(piece: Size, event: PointerEvent) {
    if event.button != 0 { return }

    // A browser also gives a piece a touch that's only near it, which is left to scroll.
    is_on_piece = 0.0 <= event.x <= event.width and 0.0 <= event.y <= event.height
    if event.touch and not is_on_piece { return }
    @push = none
    @grip = Grip {
      piece,
      start: rect_of(piece),
      pointer: event.id,
      client_x: event.client_x,
      client_y: event.client_y,
    }
  }

  fn drag(event: PointerEvent) {
    held = copy (@grip else return)
    if event.id != held.pointer { return }
    scale = F64(@slab.extent.width) / event.width
    dx = ((event.client_x - held.client_x) * scale).round().to_int() else return
    dy = ((event.client_y - held.client_y) * scale).round().to_int() else return
    shift(held.piece, held.start, dx, dy)
  }

  // `touch-action` would also hold for a touch that's only near. Two fingers may still zoom.
  fn stop_scrolling(handle: EventHandle) {
    swipe = browser.event_of(handle)?.as<TouchEvent>() else return
    if @grip is not none and swipe.touches.size == 1 { swipe.prevent_default() }
  }

  fn let_go(event: PointerEvent, puts_back: Bool) {
    held = copy (@grip else return)
    if event.id != held.pointer { return }
    @grip = none
    if puts_back { shift(held.piece, held.start, 0, 0) } else { on.place() }
  }

  fn nudge(piece: Size, event: KeyEvent) {
    step = if event.shift { 100 } else { 10 }
    (dx, dy) = direction_of(event.key) else return
    event.prevent_default()

    // Turning back starts from where the piece is, so it moves at once.
    var total = Push { start: rect_of(piece) }
    if @push is some(so_far) and so_far.dx * dx >= 0 and so_far.dy * dy >= 0 { total = so_far }
    total.dx += dx * step
    total.dy += dy * step
    @push = total
    shift(piece, total.start, total.dx, total.dy)
    on.place()
  }

  <figure>
    <SlabPicture
      slab={@slab}
      cuts={@pieces.map(piece => offer.plan.places[piece].rect)}
      on.pointermove={drag(event)}
      on.pointerup={let_go(event, puts_back: false)}
      on.pointercancel={let_go(event, puts_back: true)}
    >
      if offer.remnants[index] is some(rect) { <Remnant rect={@slab.on_face(rect)}/> }
      for piece in @pieces {
        mark = words.mark(offer.plan, piece, index)
        rect = @slab.on_face(offer.plan.places[piece].rect)
        if is_movable {
          <Cut
            rect={rect}
            mark={mark}
            role="button"
            tabindex="0"
            aria-label="Move {mark}"
            on.pointerdown={grab(piece, event)}
            on.pointermove={}
            on.touchmove={stop_scrolling(event.handle)}
            on.keydown={nudge(piece, event)}
            on.blur={@push = none}
          />
        } else {
          <Cut rect={rect} mark={mark}/>
        }
      }
    </SlabPicture>
    <figcaption>{@slab.id.label()}</figcaption>
  </figure>
}

table direction_of(key: Str) -> (Int, Int)? {
  "ArrowLeft"  => (-1, 0)
  "ArrowRight" => (1, 0)
  "ArrowUp"    => (0, -1)
  "ArrowDown"  => (0, 1)
  else         => none
}

view Cut(rect: Rect, mark: Str, ...g) {
  <g class="cut" data-mark={mark} ...>
    <Frame rect={rect}/>
    <g class="tag" transform={to_center(rect)} style.--room="{min(rect.width(), rect.height())}px">
      <circle/>
      <text>{mark}</text>
    </g>
  </g>
}

view Remnant(rect: Rect) {
  <g class="remnant">
    <Frame rect={rect}/>
    <text transform={to_center(rect)}>{words.square_meters(rect.area())}</text>
  </g>
}

view Frame(rect: Rect) {
  <rect x={rect.left} y={rect.top} width={rect.width()} height={rect.height()}/>
}

fn to_center(rect: Rect) -> Text {
  "translate({(rect.left + rect.right) / 2} {(rect.top + rect.bottom) / 2})"
}

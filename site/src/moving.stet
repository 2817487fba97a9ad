// The two ways to move a piece on its slab. Each only says where someone would like the piece to
// be, by `on.move`, and when they've put it down, by `on.place`.
import browser
import ./geometry { Rect }
import ./slab { Slab }

// Where someone would like a piece to be, in the block's measurements.
pub data Move { piece: Size, wanted: Rect }

// The shift is as it's seen, so it's the other way round on a slab that's turned over.
fn Move.by(slab: Slab, piece: Size, from: Rect, dx: Int, dy: Int) -> Move {
  Move { piece, wanted: slab.on_face(slab.on_face(from).shifted(dx, dy)) }
}

// A piece that's being dragged: where it was, and where the pointer took hold of it.
data Grip { piece: Size, start: Rect, pointer: Int, client_x: F64, client_y: F64 }

// By the mouse or a finger.
pub helper dragging(slab: Frozen<Slab>, on.move: Move, on.place) {
  var grip: Grip? = none

  // The event is the piece's. Returns whether it took hold.
  pub fn grab(piece: Size, start: Rect, event: PointerEvent) -> Bool {
    if event.button != 0 { return false }

    // A browser also gives a piece a touch that's only near it, which is left to scroll.
    is_on_piece = 0.0 <= event.x <= event.width and 0.0 <= event.y <= event.height
    if event.touch and not is_on_piece { return false }
    @grip = Grip {
      piece,
      start,
      pointer: event.id,
      client_x: event.client_x,
      client_y: event.client_y,
    }

    true
  }

  // The event is the whole picture's, whose width gives the scale.
  pub fn follow(event: PointerEvent) {
    held = copy (@grip else return)
    if event.id != held.pointer { return }
    scale = F64(slab.extent.width) / event.width
    dx = ((event.client_x - held.client_x) * scale).round().to_int() else return
    dy = ((event.client_y - held.client_y) * scale).round().to_int() else return
    on.move(Move.by(slab, held.piece, held.start, dx, dy))
  }

  // `touch-action` would also hold for a touch that's only near. Two fingers may still zoom.
  pub fn stop_scrolling(handle: EventHandle) {
    swipe = browser.event_of(handle)?.as<TouchEvent>() else return
    if @grip is not none and swipe.touches.size == 1 { swipe.prevent_default() }
  }

  pub fn let_go(event: PointerEvent, puts_back: Bool) {
    held = copy (@grip else return)
    if event.id != held.pointer { return }
    @grip = none
    if puts_back { on.move(Move.by(slab, held.piece, held.start, 0, 0)) } else { on.place() }
  }
}

// Presses of the arrow keys add up, as a drag does, so they too can take a piece past an obstacle.
data Push { start: Rect, dx: Int = 0, dy: Int = 0 }

// By the arrow keys.
pub helper nudging(slab: Frozen<Slab>, on.move: Move, on.place) {
  // This is of the piece that has the focus.
  var push: Push? = none

  pub fn press(piece: Size, now_at: Rect, event: KeyEvent) {
    step = if event.shift { 100 } else { 10 }
    (dx, dy) = direction_of(event.key) else return
    event.prevent_default()

    // Turning back starts from where the piece is, so it moves at once.
    var total = Push { start: now_at }
    if @push is some(so_far) and so_far.dx * dx >= 0 and so_far.dy * dy >= 0 { total = so_far }
    total.dx += dx * step
    total.dy += dy * step
    @push = total
    on.move(Move.by(slab, piece, total.start, total.dx, total.dy))
    on.place()
  }

  pub fn forget_presses() { @push = none }
}

table direction_of(key: Str) -> (Int, Int)? {
  "ArrowLeft"  => (-1, 0)
  "ArrowRight" => (1, 0)
  "ArrowUp"    => (0, -1)
  "ArrowDown"  => (0, 1)
  else         => none
}

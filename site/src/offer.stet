// A plan, with the remnant that it leaves on each slab.
//
// Four things say where a job's pieces lie.
// - A `Plan` is a job, its slabs and each piece's place, and has passed the rules of cutting.
// - An `Offer` is a Plan with its remnants worked out. The page draws one, and calls that a layout.
// - A `Layout` is a Plan as it's saved in a hold. It's unchecked, since it may have been damaged.
// - A ticket is the Offer that `rack.ticket_of` builds from a hold's Layout, by checking it again.
import ./geometry { Rect }
import ./plan { Place, Plan }
import ./remnant { is_useful, largest_useful }
import ./space { Space }

// `spaces` has each slab's sound room before any cut, which is slow to work out again.
pub type Offer {
  pub readonly plan: Plan,
  pub readonly remnants: List<Rect?>,
  spaces: List<Frozen<Space>>,
}
  claim @remnants.size == @plan.slabs.size
  // A remnant that's promised is really there: large enough, sound and clear of every cut.
  claim every slab, remnant in @remnants {
    if remnant is some(rect) { is_useful(rect) and @plan.leaves(slab, rect) }
  }

pub fn Offer.new(take plan: Plan, take spaces: List<Frozen<Space>>) -> Offer {
  claim result.plan == plan

  var remnants = List<Rect?>()
  for slab in 0..plan.slabs.size { remnants.push(find_remnant(plan, slab, spaces[slab])) }

  Offer { plan, remnants, spaces }
}

pub fn Offer.surveying(take plan: Plan) -> Offer {
  spaces = plan.slabs.map(slab => Frozen.of(Space.sound(slab)))
  Offer(plan, spaces)
}

fn find_remnant(plan: Plan, slab: Size, sound: Space) -> Rect? {
  require slab < plan.slabs.size
  claim if result is some(rect) { is_useful(rect) and plan.leaves(slab, rect) }

  rect = try largest_useful(room_around(plan, sound, plan.pieces_on(slab)).rects)
  if is_useful(rect) and plan.can_spare(slab, rect) { rect } else { none }
}

// The room that these pieces leave, less what the saw takes.
fn room_around(plan: Plan, sound: Space, pieces: [Size]) -> Space {
  var space = sound.inset(plan.job.kerf)
  for piece in pieces {
    space = space.without(plan.places[piece].rect.grown(plan.job.kerf))
  }

  space
}

pub fn Offer.remnant_area(self) -> Int { @remnants.sum(remnant => remnant?.area() else 0) }

pub fn Offer.whole_slabs(self) -> Int { @plan.slabs.count(slab => slab.id.is_whole()) }

// The area of the remnants that it leaves, less that of those that it takes.
pub fn Offer.rack_gain(self) -> Int {
  // So until something is cut, offers are ranked by what they leave.
  claim if @plan.slabs.all(slab => slab.id.remnant == 0) { result == @remnant_area() }

  @remnant_area()
    - @plan.slabs.sum(slab => if slab.id.is_whole() { 0 } else { slab.outline.area() })
}

pub fn Offer.block(self) -> Int {
  claim every slab in @plan.slabs { slab.id.block == result }

  @plan.slabs[0].id.block
}

pub fn Offer.price(self) -> Int { @plan.slabs.sum(slab => slab.price()) }

// Moves a piece as near to `wanted` as the rules allow. Both halves of a pair move together.
pub fn Offer.move_piece(edit self, piece: Size, wanted: Rect) {
  require piece < @plan.places.size
  claim @plan.job == old @plan.job and @plan.slabs == old @plan.slabs
  claim every other, place in old @plan.places { other == piece or @plan.places[other] == place }

  rect = @room_for(piece).nearest(wanted) else return
  var places = copy @plan.places
  places[piece].rect = rect
  moved = Plan.checked(@plan.job, @plan.slabs, places) else return
  self = Offer(moved, @spaces)
}

// The same job on the same slabs, laid out another way. The places may be for an earlier job.
pub fn Offer.rearranged(self, places: [Place]) -> Offer? {
  claim if result is some(offer) {
    offer.plan.job == @plan.job and offer.plan.slabs == @plan.slabs and offer.plan.places == places
  }

  plan = try Plan.checked(@plan.job, @plan.slabs, places)

  // The customer doesn't pay for a slab that nothing is cut from.
  for slab in 0..plan.slabs.size {
    if plan.pieces_on(slab).is_empty() { return none }
  }

  Offer(plan, @spaces)
}

fn Offer.room_for(self, piece: Size) -> Space {
  place = @plan.places[piece]
  room = @room_without(piece, place.slab)
  if not @plan.job.pieces[piece].is_mirrored { return room }
  room.shared_with(@room_without(piece, place.slab + 1), place.rect.extent())
}

fn Offer.room_without(self, piece: Size, slab: Size) -> Space {
  room_around(@plan, @spaces[slab], @plan.pieces_on(slab).filter(other => other != piece))
}

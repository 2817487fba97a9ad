// Looks for a way to lay a job's pieces on a few slabs. It tries a fixed number of quick, greedy
// packings and keeps the best, so it may miss a very tight fit. It only proposes: nothing that it
// returns is shown until `Plan.checked` has passed it.
import random { Rng }
import ./geometry { Extent, Point, Rect }
import ./job { Job, Piece }
import ./plan { Place }
import ./remnant { largest_useful }
import ./slab { Slab }
import ./space { Space }

// The search stops at the first limit if it has found a layout by then.
const tries_for_best = 12
const tries_for_any = 48

// Where a piece goes when it has a choice: as near as it can get to a side, or into the smallest
// room that holds it.
type Aim = by_columns | by_rows | snuggest

data Tactic { aim: Aim, is_rightward: Bool, is_downward: Bool }

// Numbers that follow one another give all twelve tactics.
fn tactic_number(number: Int) -> Tactic {
  Tactic {
    aim: Aim.all[number % 3],
    is_rightward: number / 3 % 2 == 1,
    is_downward: number / 6 % 2 == 1,
  }
}

type Attempt = packed(places: List<Place>, remnant_area: Int) | stuck(step: Size)

// `spaces` has the room on each of `slabs`.
pub fn pack(job: Job, slabs: [Frozen<Slab>], spaces: [Frozen<Space>]) -> List<Place>? {
  if job.area() > slabs.sum(slab => slab.outline.area()) { return none }
  rooms = spaces.map(space => space.inset(job.kerf))
  var order =
    List.filled_by(job.pieces.size, piece => piece).sorted_by(piece => -job.pieces[piece].area())
  var rng = random.new(1), best: List<Place>? = none, best_area = -1
  for number in 0..tries_for_any {
    if number >= tries_for_best and best is not none { break }
    tactics =
      order.map(_ => tactic_number(if number < tries_for_best { number } else { rng.below(12) }))
    match attempt(job, slabs, rooms, order, tactics, is_backward: number % 2 == 1) {
      :packed(places, area) => if area > best_area { (best, best_area) = (places, area) }
      // The piece has no room even on bare slabs.
      :stuck(0) => return none
      // The piece that was left over gets the first choice next time.
      :stuck(step) => order.insert(0, order.remove(step))
    }
  }

  best
}

fn attempt(
  job: Job,
  slabs: [Frozen<Slab>],
  bare: [Space],
  order: [Int],
  tactics: [Tactic],
  is_backward: Bool,
) -> Attempt {
  var rooms = bare.list()
  var placed = List<(Int, Place)>()
  for step, index in order {
    piece = job.pieces[index]
    place = choose(piece, slabs, rooms, tactics[step], is_backward) else return :stuck(step)
    for slab in place.slab..place.slab + piece.count() {
      rooms[slab] = rooms[slab].without(place.rect.grown(job.kerf))
    }

    placed.push((index, place))
  }

  places = placed.sorted_by(it => it.0).map(it => it.1)
  :packed(places, rooms.sum(room => largest_useful(room.rects)?.area() else 0))
}

// The piece goes on the first slab that has room, which tends to leave the last one nearly whole.
fn choose(
  piece: Piece,
  slabs: [Frozen<Slab>],
  rooms: [Space],
  tactic: Tactic,
  is_backward: Bool,
) -> Place? {
  starts = slabs.size - piece.count() + 1
  for turn in 0..starts {
    slab = if is_backward { starts - 1 - turn } else { turn }
    if piece.is_mirrored and not slabs[slab + 1].id.follows(slabs[slab].id) { continue }
    choices = piece.extents(slabs[slab].vein).filter_map(extent => {
      room = if piece.is_mirrored {
        rooms[slab].shared_with(rooms[slab + 1], extent)
      } else {
        rooms[slab].fitting(extent)
      }

      room.rects.min_by(rect => tactic.cost(rect)).map(rect => (rect, extent))
    })

    if choices.min_by(it => tactic.cost(it.0)) is some((rect, extent)) {
      return Place { slab, rect: tactic.put(extent, rect) }
    }
  }

  none
}

fn Tactic.cost(self, room: Rect) -> Int {
  x = if @is_rightward { -room.right } else { room.left }
  y = if @is_downward { -room.bottom } else { room.top }

  // The other direction counts a little, or a dent in a rough edge would draw a piece far along it.
  match @aim {
    :by_columns => 6 * x + y
    :by_rows => x + 6 * y
    :snuggest => room.area()
  }
}

fn Tactic.put(self, extent: Extent, room: Rect) -> Rect {
  x = if @is_rightward { room.right - extent.width } else { room.left }
  y = if @is_downward { room.bottom - extent.height } else { room.top }
  Rect.at(Point { x, y }, extent)
}

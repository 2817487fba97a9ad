// Makes up jobs that only just fit, along with a layout that shows that they do. It uses the rules
// alone, and nothing of the search.
import random { Rng }
import ./geometry { Extent, Point, Rect }
import ./job { Job, Piece, Side, Vein }
import ./plan { Place, Plan }
import ./slab { Kerf, Slab }

// A rectangle that's taken on a slab, and for a mirrored pair on the next slab too.
data Plot { slabs: List<Int>, rect: Rect }

// Plants small pieces at random, and lets them grow until each is within `slack` of something on
// all four sides.
pub fn tight_plan(edit rng: Rng, slabs: [Frozen<Slab>], slack: Int) -> Plan {
  kerf: Kerf = rng.between(1, 12)
  var plots = List<Plot>()
  for index, slab in slabs {
    can_pair = slabs.get(index + 1) is some(next) and next.id.number == slab.id.number + 1
    wanted = rng.between(2, 4)
    while plots.count(plot => plot.slabs.has(index)) < wanted {
      corner = Point { x: rng.below(slab.extent.width), y: rng.below(slab.extent.height) }
      plot = Plot {
        slabs: if can_pair and rng.chance(0.25) { [index, index + 1] } else { [index] },
        rect: Rect.at(corner, Extent { width: 200, height: 200 }),
      }

      if has_room(plot, plots, slabs, kerf) { plots.push(plot) }
    }
  }

  for step in [8 * slack, 4 * slack, 2 * slack, slack] {
    while grow(edit plots, slabs, kerf, step) {}
  }

  var pieces = List<Piece>()
  for plot in plots {
    pieces.push(piece_for(plot, slabs[0], Vein.all[rng.below(3)]))
  }

  places = plots.map(plot => Place { slab: plot.slabs[0], rect: plot.rect })
  Plan.checked(Job { pieces, kerf }, slabs, places) else panic("the plots keep the rules")
}

fn has_room(plot: Plot, others: [Plot], slabs: [Frozen<Slab>], kerf: Kerf) -> Bool {
  plot.slabs.all(
    slab => others.all(other => not other.slabs.has(slab) or other.rect.is_apart(plot.rect, kerf))
      and slabs[slab].can_yield(plot.rect, kerf)
  )
}

// Moves each side outward by a step if it can, and returns whether any did.
fn grow(edit plots: List<Plot>, slabs: [Frozen<Slab>], kerf: Kerf, step: Int) -> Bool {
  var has_grown = false
  for index in 0..plots.size {
    others = plots[..index] + plots[index + 1..]
    for side in 0..4 {
      var larger = copy plots[index]
      match side {
        0 => larger.rect.left -= step
        1 => larger.rect.right += step
        2 => larger.rect.top -= step
        else => larger.rect.bottom += step
      }

      if has_room(larger, others, slabs, kerf) { (plots[index], has_grown) = (larger, true) }
    }
  }

  has_grown
}

fn piece_for(plot: Plot, slab: Slab, vein: Vein) -> Piece {
  (width, height) = (plot.rect.width(), plot.rect.height())
  lies_flat = (slab.vein == :horizontal) != (vein == :across)
  (length, breadth) = if lies_flat { (width, height) } else { (height, width) }
  Piece { name: "Top", length, width: breadth, vein, is_mirrored: plot.slabs.size == 2 }
}

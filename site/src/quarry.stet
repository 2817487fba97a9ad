// Makes up slabs. A block's number is the seed of its shape and of the flaws that run through it,
// so the yard is the same at every visit, and a slab differs only a little from its neighbors.
import math { tau }
import random { Rng }
import extra/perlin { Noise }
import ./geometry { Extent, Point }
import ./outline { Outline }
import ./slab { Axis, Flaw, FlawKind, Slab, SlabId, Stroke }
import ./stone { Stone }

// How far the rough edge may stray from a straight line, and how far apart its corners are.
const roughness = 55.0
const edge_step = 85.0
const crack_step = 45.0

pub fn saw(id: SlabId, stone: Stone, extent: Extent, vein: Axis) -> Slab {
  var rng = random.new(id.block)
  outline = rough_outline(edit rng, id, extent)
  var flaws = List<Flaw>()
  for kind in [FlawKind.crack, :crack, :crack, :pit, :pit, :pit, :stain] {
    seam = Seam.new(edit rng, kind, extent)
    if seam.flaw_in(id.number, outline) is some(flaw) { flaws.push(flaw) }
  }

  Slab { id, stone, extent, vein, outline, flaws }
}

fn between(edit rng: Rng, low: F64, high: F64) -> F64 { low + (high - low) * rng.float() }

fn nearest_point(x: F64, y: F64) -> Point {
  Point { x: x.round().to_int_clamped(0, 10_000), y: y.round().to_int_clamped(0, 10_000) }
}

// A rectangle whose corners have been knocked off, most of them slightly.
fn chipped_corners(edit rng: Rng, extent: Extent) -> List<(F64, F64)> {
  (left, top) = (roughness, roughness)
  (right, bottom) = (F64(extent.width) - roughness, F64(extent.height) - roughness)
  var chips = List<F64>()
  for _ in 0..4 {
    size = if rng.chance(0.4) { between(edit rng, 220.0, 420.0) } else { 60.0 }
    chips.extend([size * between(edit rng, 0.6, 1.3), size * between(edit rng, 0.6, 1.3)])
  }

  [
    (left, top + chips[0]),
    (left + chips[1], top),
    (right - chips[2], top),
    (right, top + chips[3]),
    (right, bottom - chips[4]),
    (right - chips[5], bottom),
    (left + chips[6], bottom),
    (left, bottom - chips[7]),
  ]
}

fn rough_outline(edit rng: Rng, id: SlabId, extent: Extent) -> Outline {
  noise = Noise { grid_spacing: 800.0, seed: rng.next(), octaves: 4, gain: 0.6 }
  depth = F64(id.number) * 25.0
  frame = chipped_corners(edit rng, extent)
  var corners = List<Point>()
  for index, (from_x, from_y) in frame {
    (to_x, to_y) = frame[(index + 1) % frame.size]
    (dx, dy) = (to_x - from_x, to_y - from_y)
    steps = ((dx * dx + dy * dy).sqrt() / edge_step).round().to_int_clamped(1, 100)
    for step in 0..steps {
      (x, y) = (from_x + dx * F64(step) / F64(steps), from_y + dy * F64(step) / F64(steps))
      corners.push(
        nearest_point(
          x + roughness * noise.sample_3d(x, y, depth),
          y + roughness * noise.sample_3d(x, y, depth + 5000.0),
        )
      )
    }
  }

  Outline { corners }
}

// A flaw as it runs through the block. It's at its worst in the slab at `middle`, fades out over
// `reach` slabs each way, and slides by `drift` from each slab to the next.
type Seam {
  kind: FlawKind,
  x: F64,
  y: F64,
  heading: F64,
  drift: F64,
  middle: F64,
  reach: F64,
  wander: Noise,
}

fn Seam.new(edit rng: Rng, kind: FlawKind, extent: Extent) -> Seam {
  Seam {
    kind,
    x: F64(extent.width) * between(edit rng, 0.12, 0.88),
    y: F64(extent.height) * between(edit rng, 0.12, 0.88),
    heading: tau * rng.float(),
    drift: between(edit rng, -35.0, 35.0),
    middle: between(edit rng, 0.0, 8.0),
    reach: between(edit rng, 1.4, 3.2),
    wander: Noise { grid_spacing: 5.0, seed: rng.next(), octaves: 3, gain: 0.8 },
  }
}

fn Seam.flaw_in(self, number: Int, outline: Outline) -> Flaw? {
  offset = F64(number) - @middle
  strength = 1.0 - offset.abs() / @reach
  (x, y) = (@x + @drift * offset, @y + @drift * offset / 2.0)
  center = nearest_point(x, y)
  if strength < 0.15 or not outline.holds(center) { return none }
  spot = Stroke { from: center, to: center }
  match @kind {
    :crack => Flaw {
      kind: :crack,
      strokes: @crack(x, y, scaled(strength, 6, 26), outline),
      radius: 9,
    }
    :pit => Flaw { kind: :pit, strokes: [spot], radius: scaled(strength, 20, 50) }
    :stain => Flaw { kind: :stain, strokes: [spot], radius: scaled(strength, 50, 130) }
  }
}

fn scaled(strength: F64, least: Int, most: Int) -> Int {
  (F64(least) + strength * F64(most - least)).to_int_clamped(least, most)
}

// A crack wanders for this many steps, or until it runs off the edge.
fn Seam.crack(self, start_x: F64, start_y: F64, steps: Int, outline: Outline) -> List<Stroke> {
  var strokes = List<Stroke>(), x = start_x, y = start_y
  for step in 0..steps {
    from = nearest_point(x, y)
    if not outline.holds(from) { break }
    heading = @heading + 1.5 * @wander.sample(F64(step), 0.5)
    (x, y) = (x + crack_step * heading.cos(), y + crack_step * heading.sin())
    strokes.push(Stroke { from, to: nearest_point(x, y) })
  }

  strokes
}

// Makes up the veins of a block, as SVG paths. They're only for the eye: no rule depends on them.
import random { Rng }
import extra/perlin { Noise }
import ./stone { Stone }

// How a stone is veined: how many bold and fine veins it has, how wide the bold ones get, and how
// far they lean from the vein's direction.
data Figure { bold: Int, fine: Int, girth: F64, lean: F64 }

table figure_of(stone: Stone) -> Figure {
  :calacatta => Figure { bold: 5, fine: 16, girth: 46.0, lean: 0.25 }
  :marquina  => Figure { bold: 5, fine: 26, girth: 13.0, lean: 0.35 }
  :statuario => Figure { bold: 4, fine: 18, girth: 36.0, lean: 0.3 }
  :verde     => Figure { bold: 8, fine: 40, girth: 15.0, lean: 0.3 }
  :rosa      => Figure { bold: 7, fine: 14, girth: 42.0, lean: 0.2 }
  :viola     => Figure { bold: 12, fine: 30, girth: 52.0, lean: 0.3 }
  :bardiglio => Figure { bold: 11, fine: 24, girth: 28.0, lean: 0.12 }
  :emperador => Figure { bold: 6, fine: 44, girth: 11.0, lean: 0.35 }
  :siena     => Figure { bold: 7, fine: 26, girth: 22.0, lean: 0.28 }
}

// Each field is one path. They're drawn in this order, with the vein running from left to right.
pub data Veins { halos: Text, accents: Text, bold: Text, fine: Text }

// The line down the middle of a vein.
data Course { x: F64, y: F64, length: F64, slope: F64, bends: Noise }

const step = 40.0

pub fn veins_of(stone: Stone, seed: Int, length: F64, breadth: F64) -> Veins {
  figure = figure_of(stone)
  var rng = random.new(seed)
  var veins = Veins { halos: "", accents: "", bold: "", fine: "" }
  lean = if rng.chance(0.5) { figure.lean } else { -figure.lean }
  for index in 0..figure.bold {
    middle = breadth * (1.3 * (F64(index) + rng.float()) / F64(figure.bold) - 0.15)
    slope = lean * (0.2 + 1.3 * rng.float())
    course = Course {
      x: -500.0,
      y: middle - slope * (length / 2.0 + 500.0),
      length: length + 1000.0,
      slope,
      bends: bends(edit rng),
    }

    girth = figure.girth * (0.45 + rng.float())
    veins.halos.add(ribbon(edit rng, course, 2.2 * girth + 25.0))
    veins.accents.add(
      ribbon(edit rng, Course { ..course, y: course.y + girth * 0.6 }, girth * 0.45)
    )
    veins.bold.add(ribbon(edit rng, course, girth))
    for _ in 0..3 {
      veins.bold.add(ribbon(edit rng, branch(edit rng, course), girth * 0.35))
    }
  }

  for _ in 0..figure.fine {
    course = Course {
      x: length * (1.2 * rng.float() - 0.3),
      y: breadth * (1.2 * rng.float() - 0.1),
      length: 500.0 + 1300.0 * rng.float(),
      slope: lean * (3.5 * rng.float() - 1.5),
      bends: bends(edit rng),
    }

    veins.fine.add(ribbon(edit rng, course, 3.0 + 5.0 * rng.float()))
  }

  veins
}

fn bends(edit rng: Rng) -> Noise {
  Noise { grid_spacing: 1700.0, seed: rng.next(), octaves: 4, gain: 0.45 }
}

// The height of a course, at this distance from its start.
fn Course.y_at(self, run: F64) -> F64 {
  @y + @slope * run + 190.0 * (@bends.sample(run, 70.0) - @bends.sample(0.0, 70.0))
}

fn branch(edit rng: Rng, parent: Course) -> Course {
  run = parent.length * rng.float()
  Course {
    x: parent.x + run - 60.0,
    y: parent.y_at(run - 60.0),
    length: 500.0 + 900.0 * rng.float(),
    slope: parent.slope + 1.3 * (rng.float() - 0.5),
    bends: bends(edit rng),
  }
}

// A closed shape that follows a course, swells and thins along the way, and tapers at its ends.
fn ribbon(edit rng: Rng, course: Course, girth: F64) -> Text {
  swell = Noise { grid_spacing: 900.0, seed: rng.next(), octaves: 3, gain: 0.6 }
  steps = (course.length / step).to_int_clamped(2, 200)
  var upper = List<Text>(), lower = List<Text>()
  for index in 0..=steps {
    run = F64(index) * step
    taper = min(F64(min(index, steps - index)) / 6.0, 1.0)
    fullness = max(0.62 + 1.1 * swell.sample(run, 30.0), 0.2)
    half = girth * taper * fullness * fullness
    (x, y) = ((course.x + run).to_fixed(0), course.y_at(run))
    upper.push("{x} {(y - half).to_fixed(1)}")
    lower.push("{x} {(y + half).to_fixed(1)}")
  }

  "M{upper.join(" ")} {lower.reversed().join(" ")}Z"
}

// Small slabs with round numbers, for the tests of the rules.
import ./geometry { Extent, Point, Rect }
import ./job { Job, Piece, Side, Vein }
import ./ledger { Hold }
import ./outline { Outline }
import ./slab { Flaw, Slab, SlabId, Stroke }

pub fn rect(left: Int, top: Int, right: Int, bottom: Int) -> Rect {
  Rect { left, top, right, bottom }
}

// A plain rectangle of 3000 by 2000 from block 1, whose vein is horizontal.
pub fn sample_slab(number: Int, take flaws: List<Flaw> = []) -> Slab {
  corners = [(0, 0), (3000, 0), (3000, 2000), (0, 2000)].map(((x, y)) => Point { x, y })
  Slab {
    id: SlabId { block: 1, number },
    stone: :calacatta,
    extent: Extent { width: 3000, height: 2000 },
    vein: :horizontal,
    outline: Outline { corners },
    flaws,
  }
}

pub fn pit(x: Int, y: Int, radius: Int) -> Flaw {
  Flaw { kind: :pit, strokes: [Stroke { from: Point { x, y }, to: Point { x, y } }], radius }
}

// A crack of no width, from the top of a sample slab to its bottom.
pub fn crack_at(x: Int) -> Flaw {
  stroke = Stroke { from: Point { x, y: 0 }, to: Point { x, y: 2000 } }
  Flaw { kind: :crack, strokes: [stroke], radius: 0 }
}

pub fn single(length: Side, width: Side, vein: Vein = :along) -> Piece {
  Piece { name: "Top", length, width, vein, is_mirrored: false }
}

pub fn pair(length: Side, width: Side, vein: Vein = :along) -> Piece {
  Piece { name: "Panel", length, width, vein, is_mirrored: true }
}

pub fn job_of(take pieces: List<Piece>) -> Job { Job { pieces, kerf: 4 } }

pub fn frozen(slabs: [Slab]) -> List<Frozen<Slab>> { slabs.map(slab => Frozen.of(slab)) }

pub fn hold_of(customer: Str, numbers: [Int]) -> Hold {
  Hold(customer, numbers.map(number => SlabId { block: 1, number }))
}

// This is how the first version of the page saved a hold.
pub const saved_hold = `{"customer":"Ada","slabs":[{"block":1,"number":1},{"block":1,"number":2}],`
  + `"layout":{"job":{"pieces":[{"name":"Panel","length":1000,"width":600,"vein":"along",`
  + `"is_mirrored":true}],"kerf":4},`
  + `"places":[{"slab":0,"rect":{"left":10,"top":20,"right":1010,"bottom":620}}]}}`

// The first remnant of a sample slab.
pub fn sample_remnant(number: Int, edges: Rect) -> Slab {
  sample_slab(number).remnant(1, edges) else panic("a remnant has to be useful, and on its slab")
}

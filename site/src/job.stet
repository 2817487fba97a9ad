// What a customer needs cut.
import json { Json }
import ./geometry { Extent }
import ./slab { Axis, Kerf }

pub const shortest_side = 50
pub const longest_side = 5000

pub type Side = Int where shortest_side <= it <= longest_side

// Which way the vein has to run through a piece.
pub table Vein | label: Str {
  along        | "Lengthwise"
  across       | "Crosswise"
  either       | "Either way"
}

// A mirrored piece stands for two of the same size, each the mirror image of the other.
pub data Piece is Json { name: Text, length: Side, width: Side, vein: Vein, is_mirrored: Bool }

pub data Job is Json { pieces: List<Piece>, kerf: Kerf }

pub fn Piece.count(self) -> Int {
  if @is_mirrored { 2 } else { 1 }
}

pub fn Piece.area(self) -> Int { @length * @width * @count() }

pub fn Job.area(self) -> Int { @pieces.sum(piece => piece.area()) }

// Whether a rectangle of this extent, on a slab whose vein runs this way, is the piece.
pub spec fn Piece.is_met_by(self, extent: Extent, vein: Axis) -> Bool {
  with_vein = if vein == :horizontal { extent.width } else { extent.height }
  against_vein = if vein == :horizontal { extent.height } else { extent.width }
  (@vein != :across and with_vein == @length and against_vein == @width)
    or (@vein != :along and with_vein == @width and against_vein == @length)
}

// The ways that the piece may lie on a slab.
pub fn Piece.extents(self, vein: Axis) -> List<Extent> {
  claim every extent: Extent { result.has(extent) == @is_met_by(extent, vein) }

  lying = Extent { width: @length, height: @width }
  standing = Extent { width: @width, height: @length }
  match (@vein, vein) {
    (:either, _) => [lying, standing]
    (:along, :horizontal) | (:across, :vertical) => [lying]
    (:along, :vertical) | (:across, :horizontal) => [standing]
  }
}

// Whether the piece's length runs down the slab. Only the vein tells that of a square.
pub fn Piece.stands(self, extent: Extent, vein: Axis) -> Bool {
  if @vein == :either { return extent.width != @length }
  (@vein == :along) == (vein == :vertical)
}

test "a piece stands on end when the vein calls for it" {
  top = Piece { name: "Top", length: 900, width: 600, vein: :along, is_mirrored: false }
  expect top.extents(:horizontal) == [Extent { width: 900, height: 600 }]
  expect top.extents(:vertical) == [Extent { width: 600, height: 900 }]
  expect Piece { ..top, vein: :across }.extents(:horizontal) == [Extent { width: 600, height: 900 }]
}

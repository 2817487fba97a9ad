// The made-up yard: which blocks it has, and what their stone costs.
import ./geometry { Extent }
import ./quarry
import ./slab { Axis, Slab, SlabId }

// Prices are in euros for a square meter.
pub table Stone | label: Str        | origin: Str          | price: Int {
  calacatta     | "Calacatta Oro"   | "Carrara, Italy"     | 420
  marquina      | "Nero Marquina"   | "Markina, Spain"     | 210
  statuario     | "Statuario"       | "Carrara, Italy"     | 480
  verde         | "Verde Alpi"      | "Aosta, Italy"       | 300
  rosa          | "Rosa Portogallo" | "Estremoz, Portugal" | 190
  viola         | "Calacatta Viola" | "Stazzema, Italy"    | 520
  bardiglio     | "Bardiglio"       | "Carrara, Italy"     | 160
  emperador     | "Emperador"       | "Murcia, Spain"      | 150
  siena         | "Giallo Siena"    | "Siena, Italy"       | 360
}

pub data Block { key number: Int, stone: Stone, slabs: List<Frozen<Slab>> }

// A number that's missing from a block is a slab that has been sold.
pub fn blocks() -> List<Block> {
  [
    sawn(114, :calacatta, 3200, 1900, :horizontal, [1, 2, 3, 4, 5, 6]),
    sawn(127, :marquina, 3000, 1800, :horizontal, [1, 2, 3, 5, 6, 7]),
    sawn(203, :statuario, 3100, 1950, :horizontal, [2, 3, 4, 5, 6, 7]),
    sawn(218, :verde, 3050, 1850, :horizontal, [1, 2, 3, 4, 5, 6]),
    sawn(240, :rosa, 2700, 2050, :vertical, [1, 2, 3, 4, 5, 6]),
    sawn(305, :viola, 3150, 1850, :horizontal, [1, 2, 4, 5, 6, 7]),
    sawn(322, :bardiglio, 3300, 2000, :horizontal, [1, 2, 3, 4, 5, 6]),
    sawn(351, :emperador, 2900, 1750, :horizontal, [3, 4, 5, 6, 7, 8]),
    sawn(409, :siena, 2300, 1500, :horizontal, [1, 2, 3, 4, 5, 6]),
  ]
}

fn sawn(number: Int, stone: Stone, width: Int, height: Int, vein: Axis, slabs: [Int]) -> Block {
  extent = Extent { width, height }
  Block {
    number,
    stone,
    slabs: slabs.map(
      slab => Frozen.of(quarry.saw(SlabId { block: number, number: slab }, extent, vein))
    ),
  }
}

// A slab is sold whole, by the area inside its outline, to the nearest euro.
pub fn Stone.price_of(self, slab: Slab) -> Int {
  (slab.outline.area() * @price + 500_000) / 1_000_000
}

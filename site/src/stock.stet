// The made-up yard: which blocks it has, and which of their slabs are still in stock.
import ./geometry { Extent }
import ./ledger { Hold, Ledger }
import ./quarry
import ./slab { Axis, Slab, SlabId }
import ./stone { Stone }

pub data Block { key number: Int, stone: Stone, slabs: List<Frozen<Slab>> }

// A number that's missing from a block is a slab that has been sold.
pub fn blocks() -> List<Block> {
  [
    sawn(114, :bardiglio, 3200, 1900, :horizontal, [1, 2, 3, 4, 5, 6]),
    sawn(127, :marquina, 3000, 1800, :horizontal, [1, 2, 3, 5, 6, 7]),
    sawn(203, :statuario, 3100, 1950, :horizontal, [2, 3, 4, 5, 6, 7]),
    sawn(218, :verde, 3050, 1850, :horizontal, [1, 2, 3, 4, 5, 6]),
    sawn(240, :rosa, 2700, 2050, :vertical, [1, 2, 3, 4, 5, 6]),
    sawn(305, :viola, 3150, 1850, :horizontal, [1, 2, 4, 5, 6, 7]),
    sawn(322, :calacatta, 3300, 2000, :horizontal, [1, 2, 3, 4, 5, 6]),
    sawn(351, :emperador, 2900, 1750, :horizontal, [3, 4, 5, 6, 7, 8]),
    sawn(409, :siena, 2300, 1500, :horizontal, [1, 2, 3, 4, 5, 6]),
  ]
}

pub const slab_ids: List<SlabId> = blocks().flat_map(block => block.slabs.map(slab => slab.id))

// A saved remnant may have any count, which mustn't be negative, or overflow at the next cut.
pub fn has_in_one_block(ids: [SlabId]) -> Bool {
  first = ids.first() else return false
  ids.all(
    id => id.block == first.block and slab_ids.has(id.whole()) and u32.of(id.remnant) is not none
  )
}

fn sawn(number: Int, stone: Stone, width: Int, height: Int, vein: Axis, slabs: [Int]) -> Block {
  extent = Extent { width, height }
  Block {
    number,
    stone,
    slabs: slabs.map(
      slab => Frozen.of(quarry.saw(SlabId { block: number, number: slab }, stone, extent, vein))
    ),
  }
}

// What other customers have reserved before the first visit.
pub fn opening_ledger() -> Ledger {
  var ledger = Ledger()
  for hold in [
    held("Hotel Miramare", 203, [6, 7]),
    held("Studio Bianchi", 218, [2]),
    held("Okafor Kitchens", 351, [4, 5]),
  ] {
    if not ledger.reserve(hold) { panic("two opening holds share a slab") }
  }

  ledger
}

fn held(customer: Str, block: Int, numbers: [Int]) -> Hold {
  Hold(customer, numbers.map(number => SlabId { block, number }))
}

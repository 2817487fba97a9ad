// How the page writes its figures.
import ./geometry { Rect }
import ./offer { Offer }
import ./plan { Plan }
import ./remnant { best_use }
import ./slab { SlabId }

// The mark on a piece, from its position in the job.
pub fn letter(piece: Int) -> Text { "{Char(u8(65 + piece % 26))}" }

// The halves of a mirrored pair are marked 1 and 2, in the order of their slabs.
pub fn mark(plan: Plan, piece: Int, slab: Int) -> Text {
  if not plan.job.pieces[piece].is_mirrored { return letter(piece) }
  "{letter(piece)}{slab - plan.places[piece].slab + 1}"
}

// Rounds half up, in whole numbers, so that no float can tip it.
pub fn square_meters(area: Int) -> Text {
  hundredths = (area + 5000) / 10_000
  "{hundredths / 100}.{(hundredths % 100).zero_pad(2)} m²"
}

pub fn euros(amount: Int) -> Text { "€{amount.with_commas()}" }

// The longer side comes first, however the rectangle lies.
pub fn size_of(rect: Rect) -> Text {
  "{max(rect.width(), rect.height())} × {min(rect.width(), rect.height())} mm"
}

pub fn slab_numbers(numbers: [Text]) -> Text {
  last = numbers.last() else return "no slabs"
  if numbers.size == 1 { return "slab {last}" }
  "slabs {numbers[..numbers.size - 1].join(", ")} and {last}"
}

pub fn whereabouts(ids: [SlabId]) -> Text {
  first = ids.first() else return "No slabs"
  "Block {first.block}, {slab_numbers(ids.map(id => "{id.number}"))}"
}

pub fn leftover(offer: Offer) -> Text {
  uses = offer.remnants.filter_map(remnant => best_use(try remnant))
  best = uses.min_by(it => Int(it)) else return "Leaves no useful remnant"
  area = square_meters(offer.remnant_area())
  if uses.size == 1 { return "Leaves {area}, enough for {best.label}" }
  "Leaves {area} in {uses.size} remnants, one enough for {best.label}"
}

expect square_meters(2_045_000) == "2.05 m²"
expect square_meters(999_999) == "1.00 m²"
expect euros(12_400) == "€12,400"

expect whereabouts([2, 3, 5].map(number => SlabId { block: 1, number }))
  == "Block 1, slabs 2, 3 and 5"

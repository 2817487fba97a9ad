// How the page writes its figures and the names of its stone. reservation_words.stet builds its
// sentences from these.
import ./geometry { Rect }
import ./offer { Offer }
import ./plan { Plan }
import ./remnant { best_use }
import ./slab { SlabId }

// The mark on a piece, from its position in the job.
pub fn letter(piece: Int) -> Text { "{Char(u8(65 + piece % 26))}" }

// The halves of a mirrored pair are marked 1 and 2, in the order of their slabs.
pub fn mark(plan: Plan, piece: Int, slab: Int) -> Text {
  if not plan.job.pieces[piece].is_mirrored { return letter(piece) }
  "{letter(piece)}{slab - plan.places[piece].slab + 1}"
}

// Rounds half up, in whole numbers, so that no float can tip it.
pub fn square_meters(area: Int) -> Text {
  hundredths = (area + 5000) / 10_000
  "{hundredths / 100}.{(hundredths % 100).zero_pad(2)} m²"
}

pub fn euros(amount: Int) -> Text { "€{amount.with_commas()}" }

// The longer side comes first, however the rectangle lies.
pub fn size_of(rect: Rect) -> Text {
  "{max(rect.width(), rect.height())} × {min(rect.width(), rect.height())} mm"
}

// As in "a, b and c".
pub fn series(items: [Text], joint: Str = "and") -> Text {
  if items.size < 2 { return items.join("") }
  "{items[..items.size - 1].join(", ")} {joint} {items[items.size - 1]}"
}

fn agreeing_with(names: [Text], singular: Str, plural: Str) -> Text {
  if names.size == 1 { singular } else { plural }
}

// As in "slabs 3 and 4".
fn with_noun(names: [Text], noun: Str) -> Text {
  "{agreeing_with(names, noun, "{noun}s")} {series(names)}"
}

// As in "203-6 and 203-7 are".
pub fn with_verb(names: [Text], singular: Str, plural: Str) -> Text {
  "{series(names)} {agreeing_with(names, singular, plural)}"
}

// Whole slabs go by their numbers, and remnants by their full names.
pub fn stones(numbers: [Text], remnants: [Text]) -> Text {
  if remnants.is_empty() { return with_noun(numbers, "slab") }
  if numbers.is_empty() { return with_noun(remnants, "remnant") }
  "{with_noun(numbers, "slab")} with {with_noun(remnants, "remnant")}"
}

pub fn whereabouts(ids: [SlabId]) -> Text {
  first = ids.first() else return "No slabs"
  numbers = ids.filter(id => id.is_whole()).map(id => "{id.number}")
  remnants = ids.filter(id => not id.is_whole()).map(id => id.label())
  "Block {first.block}, {stones(numbers, remnants)}"
}

pub fn leftover(offer: Offer) -> Text {
  uses = offer.remnants.filter_map(remnant => best_use(try remnant))
  best = uses.min_by(it => Int(it)) else return "Leaves no useful remnant"
  area = square_meters(offer.remnant_area())
  if uses.size == 1 { return "Leaves {area}, enough for {best.label}" }
  "Leaves {area} in {uses.size} remnants, one enough for {best.label}"
}

expect square_meters(2_045_000) == "2.05 m²"
expect square_meters(999_999) == "1.00 m²"
expect euros(12_400) == "€12,400"

expect whereabouts([2, 3, 5].map(number => SlabId { block: 1, number }))
  == "Block 1, slabs 2, 3 and 5"

expect whereabouts([(2, 0), (3, 1), (5, 2)].map(((number, remnant)) => SlabId {
  block: 1,
  number,
  remnant,
})) == "Block 1, slab 2 with remnants 1-3R1 and 1-5R2"

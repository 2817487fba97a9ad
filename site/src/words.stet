// How the page writes its figures.
import ./geometry { Rect }
import ./ledger { Hold }
import ./offer { Offer }
import ./plan { Plan }
import ./remnant { best_use }
import ./slab { Slab, SlabId }

// The mark on a piece, from its position in the job.
pub fn letter(piece: Int) -> Text { "{Char(u8(65 + piece % 26))}" }

// The halves of a mirrored pair are marked 1 and 2, in the order of their slabs.
pub fn mark(plan: Plan, piece: Int, slab: Int) -> Text {
  if not plan.job.pieces[piece].is_mirrored { return letter(piece) }
  "{letter(piece)}{slab - plan.places[piece].slab + 1}"
}

// Rounds half up, in whole numbers, so that no float can tip it.
pub fn square_meters(area: Int) -> Text {
  hundredths = (area + 5000) / 10_000
  "{hundredths / 100}.{(hundredths % 100).zero_pad(2)} m²"
}

pub fn euros(amount: Int) -> Text { "€{amount.with_commas()}" }

// The longer side comes first, however the rectangle lies.
pub fn size_of(rect: Rect) -> Text {
  "{max(rect.width(), rect.height())} × {min(rect.width(), rect.height())} mm"
}

// As in "a, b and c".
pub fn series(items: [Text], joint: Str = "and") -> Text {
  if items.size < 2 { return items.join("") }
  "{items[..items.size - 1].join(", ")} {joint} {items[items.size - 1]}"
}

fn counted(noun: Str, names: [Text]) -> Text {
  "{noun}{if names.size == 1 { "" } else { "s" }} {series(names)}"
}

// Whole slabs go by their numbers, and remnants by their full names.
pub fn stones(numbers: [Text], remnants: [Text]) -> Text {
  if remnants.is_empty() { return counted("slab", numbers) }
  if numbers.is_empty() { return counted("remnant", remnants) }
  "{counted("slab", numbers)} with {counted("remnant", remnants)}"
}

pub fn whereabouts(ids: [SlabId]) -> Text {
  first = ids.first() else return "No slabs"
  numbers = ids.filter(id => id.is_whole()).map(id => "{id.number}")
  remnants = ids.filter(id => not id.is_whole()).map(id => id.label())
  "Block {first.block}, {stones(numbers, remnants)}"
}

pub fn leftover(offer: Offer) -> Text {
  uses = offer.remnants.filter_map(remnant => best_use(try remnant))
  best = uses.min_by(it => Int(it)) else return "Leaves no useful remnant"
  area = square_meters(offer.remnant_area())
  if uses.size == 1 { return "Leaves {area}, enough for {best.label}" }
  "Leaves {area} in {uses.size} remnants, one enough for {best.label}"
}

// `remnants` has what's left of each of the slabs.
pub fn after_cutting(ids: [SlabId], remnants: [Rect?]) -> Text {
  var racked = List<Text>(), used_up = List<Text>()
  for at, id in ids {
    if remnants[at] is some(rect) {
      racked.push("{id.next_remnant().label()} ({size_of(rect)})")
    } else {
      used_up.push(id.label())
    }
  }

  subject = if racked.is_empty() { "No remnant" } else { series(racked) }
  rack = "{subject} {if racked.size > 1 { "go" } else { "goes" }} on the rack."
  if used_up.is_empty() { return rack }
  "{rack} {series(used_up)} {if used_up.size > 1 { "are" } else { "is" }} used up."
}

// `racked` has the remnants that the cut left, and `damaged` the slabs whose record is damaged.
pub fn after_taking_back(racked: [Frozen<Slab>], damaged: [SlabId]) -> Text {
  names = racked.map(slab => "{slab.id.label()} ({size_of(slab.outline.bounds())})")
  subject = if names.is_empty() { "No remnant" } else { series(names) }
  rack = "{subject} {if names.size > 1 { "come" } else { "comes" }} off the rack."
  if damaged.is_empty() { return rack }
  "{rack} The damaged record of what's left of {series(damaged.map(id => id.label()))} is cleared."
}

// `others` has the jobs on this job's remnants.
pub fn cannot_take_back(job: Hold, others: [Hold]) -> Text {
  uses = others.map(other => {
    names = other.slab_ids().filter(id => job.led_to(id)).map(id => id.label())
    verb = if names.size > 1 { "are" } else { "is" }
    "{series(names)} {verb} {if other.is_cut() { "already cut" } else { "reserved" }} for {other.customer}"
  })

  "That cut can't be taken back, since {series(uses)}."
}

pub fn damage_to(ids: [SlabId]) -> Text {
  "The record of what's left of {series(ids.map(id => id.label()))} is damaged, so that isn't offered."
}

expect cannot_take_back(
  Hold { ..Hold("Ada", [1, 2].map(number => SlabId { block: 1, number })), cut: true },
  [Hold("Ben", [1, 2, 3].map(number => SlabId { block: 1, number, remnant: 1 }))],
) == "That cut can't be taken back, since 1-1R1 and 1-2R1 are reserved for Ben."

expect square_meters(2_045_000) == "2.05 m²"
expect square_meters(999_999) == "1.00 m²"
expect euros(12_400) == "€12,400"

expect whereabouts([2, 3, 5].map(number => SlabId { block: 1, number }))
  == "Block 1, slabs 2, 3 and 5"

expect whereabouts([(2, 0), (3, 1), (5, 2)].map(((number, remnant)) => SlabId {
  block: 1,
  number,
  remnant,
})) == "Block 1, slab 2 with remnants 1-3R1 and 1-5R2"

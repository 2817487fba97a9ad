// Every question and toast about reservations and cuts, and the notice of damage that two views
// share. Text that only one view draws stays in its markup.
import ./geometry { Rect }
import ./ledger { Hold }
import ./question { Question }
import ./saved_ledger { Remains, Salvage, SlabRemains }
import ./slab { Slab, SlabId, remnant_label }
import ./words { series, size_of, stones, whereabouts, with_verb }

pub const save_failed = "That couldn't be saved, so the reservations haven't changed."

pub fn damage_to(ids: [SlabId]) -> Text {
  "The record of what's left of {series(labels_of(ids))} is damaged, so that isn't offered."
}

fn labels_of(ids: [SlabId]) -> List<Text> { ids.map(id => id.label()) }

fn stone_of(hold: Hold) -> Text { whereabouts(hold.slab_ids()) }

// Reserving and releasing.

pub fn reserved(ids: [SlabId], customer: Str) -> Text {
  "{whereabouts(ids)}: reserved for {customer}."
}

pub fn released(hold: Hold) -> Text { "Released {hold.customer}. {stone_of(hold)}: back on sale." }

pub const cannot_undo_onto_lost_remnant =
  "That can't be undone, since its remnant is no longer on the rack."

pub const cannot_undo_onto_taken_slab =
  "That can't be undone, since a slab has been reserved again."

// Cutting and taking back.

// `remnants` has what's left of each of the hold's slabs.
pub fn cut_question(hold: Hold, remnants: [Rect?]) -> Question {
  var racked = List<(SlabId, Rect)>(), used_up = List<SlabId>()
  for at, id in hold.slab_ids() {
    if remnants[at] is some(edges) {
      racked.push((id.next_remnant(), edges))
    } else {
      used_up.push(id)
    }
  }

  var detail = "{remnants_with_verb(racked, "goes", "go")} on the rack."
  if not used_up.is_empty() {
    detail += " {with_verb(labels_of(used_up), "is", "are")} used up."
  }

  Question { title: "Mark the job for {hold.customer} as cut?", detail, accept: "Mark as cut" }
}

pub fn marked_as_cut(hold: Hold) -> Text { "{stone_of(hold)}: marked as cut." }

pub const reservation_has_changed =
  "That reservation has changed in another tab, so nothing was done."

// `remnants` has those that the cut left, and `damaged` the slabs whose record is damaged.
pub fn take_back_question(hold: Hold, remnants: [Frozen<Slab>], damaged: [SlabId]) -> Question {
  racked = remnants.map(remnant => (remnant.id, remnant.outline.bounds()))
  var detail = "This is for a job that was never sawn.\n"
  detail += "{remnants_with_verb(racked, "comes", "come")} off the rack."
  if not damaged.is_empty() {
    detail += " The damaged record of what's left of {series(labels_of(damaged))} is cleared."
  }

  Question { title: "Take back the cut for {hold.customer}?", detail, accept: "Not cut after all" }
}

// As in "322-3R2 (2183 × 1036 mm) goes", or "No remnant goes".
fn remnants_with_verb(remnants: [(SlabId, Rect)], singular: Str, plural: Str) -> Text {
  if remnants.is_empty() { return "No remnant {singular}" }
  with_verb(remnants.map(((id, edges)) => "{id.label()} ({size_of(edges)})"), singular, plural)
}

pub fn taken_back(hold: Hold) -> Text { "{stone_of(hold)}: reserved for {hold.customer} again." }

pub const cut_has_changed = "That job has changed in another tab, so nothing was done."

// `others` has the holds on this one's remnants.
pub fn cannot_take_back(hold: Hold, others: [Hold]) -> Text {
  uses = others.map(other => {
    names = labels_of(other.slab_ids().filter(id => hold.led_to(id)))
    fate = if other.is_cut() { "already cut" } else { "reserved" }
    "{with_verb(names, "is", "are")} {fate} for {other.customer}"
  })

  "That cut can't be taken back, since {series(uses)}."
}

expect cannot_take_back(
  Hold { ..Hold("Ada", [1, 2].map(number => SlabId { block: 1, number })), cut: true },
  [Hold("Ben", [1, 2, 3].map(number => SlabId { block: 1, number, remnant: 1 }))],
) == "That cut can't be taken back, since 1-1R1 and 1-2R1 are reserved for Ben."

// Recovery, which gives up the reservations and cut jobs that can't be read.

const no_list =
  "No list of reservations was found. Every reservation made in this browser is given up."

// This is always said, since whatever is damaged may have been a cut job.
const warning = "Giving up a cut job may put sawn stone on sale."

pub fn recovery_question(salvage: Salvage) -> Question {
  Question {
    title: "Put all the other slabs back on sale?",
    detail: describe_salvage(salvage),
    accept: "Put them on sale",
  }
}

fn describe_salvage(salvage: Salvage) -> Text {
  kept = list_holds(salvage.kept.reservations())
  given_up = salvage.given_up
    else return "{no_list} So is every cut job.\nThe opening three are kept: {kept}.\n{warning}"

  var losses = given_up.filter_map(describe_loss)
  unread = given_up.size - losses.size
  if unread > 0 {
    losses.push("{unread}{if losses.is_empty() { "" } else { " more" }} that can't be read")
  }

  cut_holds = salvage.kept.cut_holds()
  cut = if cut_holds.is_empty() { "" } else { "Still cut: {list_holds(cut_holds)}.\n" }
  "Still reserved: {kept}.\n{cut}Given up: {list_of(losses)}.\n{warning}"
}

fn list_holds(holds: [Hold]) -> Text {
  list_of(holds.map(hold => "{hold.customer} ({stone_of(hold)})"))
}

fn list_of(items: [Text]) -> Text {
  if items.is_empty() { "nothing" } else { items.join("; ") }
}

// This is none if neither the customer nor any slab can be read.
fn describe_loss(hold: Remains) -> Text? {
  cut = if hold.is_cut { ", already cut" } else { "" }
  if hold.slabs.is_empty() { return "{try hold.customer} (slabs unknown{cut})" }

  // A damaged hold may name several blocks.
  var by_block = Map<Text, List<SlabRemains>>()
  for slab in hold.slabs { by_block.get_or_insert(figure(slab.block), []).push(slab) }

  blocks = by_block.map((block, slabs) => describe_block(block, slabs))
  "{hold.customer else "An unknown customer"} (Block {blocks.join(", and block ")}{cut})"
}

fn describe_block(block: Str, slabs: [SlabRemains]) -> Text {
  numbers = slabs.filter(slab => slab.is_whole).map(slab => figure(slab.number))
  remnants = slabs
    .filter(slab => not slab.is_whole)
    .map(slab => remnant_label(block, figure(slab.number), figure(slab.remnant)))
  "{block}, {stones(numbers, remnants)}"
}

fn figure(number: Int?) -> Text { number.map(it => "{it}") else "?" }

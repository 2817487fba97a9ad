// What someone is told before they give up reservations or cut jobs that can't be read.
import ./ledger { Hold }
import ./saved_ledger { Remains, Salvage, SlabRemains }
import ./words

const no_list =
  "No list of reservations was found. Every reservation made in this browser is given up."

// This is always said, since whatever is damaged may have been a cut job.
const warning = "Giving up a cut job may put sawn stone on sale."

pub fn describe(salvage: Salvage) -> Text {
  reserved = list_holds(salvage.kept.reservations())
  given_up = salvage.given_up
    else return "{no_list} So is every cut job.\nThe opening three are kept: {reserved}.\n{warning}"

  var losses = given_up.filter_map(describe_loss)
  unread = given_up.size - losses.size
  if unread > 0 {
    losses.push("{unread}{if losses.is_empty() { "" } else { " more" }} that can't be read")
  }

  cut_jobs = salvage.kept.cut_jobs()
  cut = if cut_jobs.is_empty() { "" } else { "Still cut: {list_holds(cut_jobs)}.\n" }
  "Still reserved: {reserved}.\n{cut}Given up: {list_of(losses)}.\n{warning}"
}

fn list_holds(holds: [Hold]) -> Text {
  list_of(holds.map(hold => "{hold.customer} ({words.whereabouts(hold.slab_ids())})"))
}

fn list_of(items: [Text]) -> Text {
  if items.is_empty() { "nothing" } else { items.join("; ") }
}

// This is none if neither the customer nor any slab can be read.
fn describe_loss(hold: Remains) -> Text? {
  cut = if hold.is_cut { ", already cut" } else { "" }
  if hold.slabs.is_empty() { return "{try hold.customer} (slabs unknown{cut})" }

  // A damaged hold may name several blocks.
  var by_block = Map<Text, List<SlabRemains>>()
  for slab in hold.slabs { by_block.get_or_insert(figure(slab.block), []).push(slab) }

  blocks = by_block.map((block, slabs) => describe_block(block, slabs))
  "{hold.customer else "An unknown customer"} (Block {blocks.join(", and block ")}{cut})"
}

fn describe_block(block: Str, slabs: [SlabRemains]) -> Text {
  numbers = slabs.filter(slab => slab.is_whole).map(slab => figure(slab.number))
  remnants = slabs
    .filter(slab => not slab.is_whole)
    .map(slab => "{block}-{figure(slab.number)}R{figure(slab.remnant)}")
  "{block}, {words.stones(numbers, remnants)}"
}

fn figure(number: Int?) -> Text { number.map(it => "{it}") else "?" }

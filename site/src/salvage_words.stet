// What someone is told before they give up reservations that can't be read.
import ./saved_ledger { Remains, Salvage }
import ./words

const no_list =
  "No list of reservations was found. Every reservation made in this browser is given up."

pub fn describe(salvage: Salvage) -> Text {
  kept = list_of(
    salvage.kept.holds.map(hold => "{hold.customer} ({words.whereabouts(hold.slab_ids())})")
  )
  given_up = salvage.given_up else return "{no_list}\nThe opening three are kept: {kept}."

  var losses = given_up.filter_map(describe_loss)
  unread = given_up.size - losses.size
  if unread > 0 {
    losses.push("{unread}{if losses.is_empty() { "" } else { " more" }} that can't be read")
  }

  "Still reserved: {kept}.\nGiven up: {list_of(losses)}."
}

fn list_of(items: [Text]) -> Text {
  if items.is_empty() { "nothing" } else { items.join("; ") }
}

// This is none if neither the customer nor any slab can be read.
fn describe_loss(hold: Remains) -> Text? {
  if hold.slabs.is_empty() { return "{try hold.customer} (slabs unknown)" }

  // A damaged hold may name several blocks.
  var numbers = Map<Text, List<Text>>()
  for slab in hold.slabs {
    numbers.get_or_insert(figure(slab.block), []).push(figure(slab.number))
  }

  blocks = numbers.map((block, slabs) => "{block}, {words.stones(slabs, [])}")
  "{hold.customer else "An unknown customer"} (Block {blocks.join(", and block ")})"
}

fn figure(number: Int?) -> Text { number.map(it => "{it}") else "?" }

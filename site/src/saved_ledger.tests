import ./samples { saved_hold }
import ./slab { SlabId }

const adas = saved_hold.replace(`"block":1`, `"block":322`)
const saved = `{"holds":[{"customer":"Ben","slabs":[{"block":322,"number":4}]},` + adas + `]}`

test "whatever the page saves reads back as it was" (holds: List<(Text, u8, u8)>) {
  var ledger = Ledger()
  for (customer, at, bits) in holds {
    block = stock.slab_ids[at % stock.slab_ids.size].block
    slabs =
      stock.slab_ids.filter(id => id.block == block and (Int(bits) >> (id.number - 1)) & 1 == 1)
    if not slabs.is_empty() { _ = ledger.reserve(Hold(customer, slabs)) }
  }

  _ = ledger.reserve(json.decode<Hold>(adas))
  expect read_ledger(json.encode(ledger)) == ledger
  expect read_ledger(json.encode(Ledger())) == Ledger()
}

test "a hold whose layout can't be read keeps its slabs, through the next save too" {
  (sound, damaged) = each(
    (`"kerf":4`, `"kerf":40`),
    (`"along"`, `"diagonal"`),
    (`"length":1000`, `"length":"long"`),
    (`"slab":0`, `"slab":-1`),
    (`"places"`, `"spots"`),
  )
  ledger = read_ledger(saved.replace(sound, damaged)) else panic("the slabs are plain to see")
  expect ledger.holds.map(hold => (hold.customer, hold.slabs.map(id => id.number)))
    == [("Ben", [4]), ("Ada", [1, 2])]
  expect ledger.holds[1].layout is none and ledger.holds[1].had_layout()
  expect json.encode(ledger).contains(damaged) and read_ledger(json.encode(ledger)) == ledger
}

test "nothing is read if it isn't clear which slabs are whose" {
  expect read_ledger(saved) is not none
  text = each(
    "",
    "null",
    `{}`,
    `{"holds":null}`,
    saved.first_bytes(saved.size - 1),
    saved.replace(`"holds"`, `"held"`),
    saved.replace(`"Ada"`, `7`),
    saved.replace(`"number":2`, `"number":"two"`),
    saved.replace(`"number":2`, `"number":4`),
    saved.replace(`"number":2`, `"number":9`),
    saved.replace(`"number":2`, `"number":2,"remnant":-1`),
    saved.replace(`"number":2`, `"number":2,"remnant":9223372036854775807`),
    saved.replace(`"number":2`, `"number":4,"remnant":1`),
    saved.replace(`322,"number":2`, `114,"number":2`),
    saved.replace(`[{"block":322,"number":4}]`, `[]`),
    saved.replace(`[{"block":322,"number":4}]`, `null`),
  )
  expect read_ledger(text) is none
}

test "no slab goes back on sale when any one character is lost, or the text is cut short" {
  var still_read = 0
  for at in 0..saved.size {
    (before, after) = (saved.bytes[..at], saved.bytes[at + 1..])
    for damaged in [before.utf8_lossy(), concat([before, after]).utf8_lossy()] {
      ledger = read_ledger(damaged) else continue
      expect [1, 2, 4].all(number => ledger.is_reserved(SlabId { block: 322, number }))
      still_read += 1
    }
  }

  expect still_read > 100
}

test "the holds that can be read are salvaged, and the first of two that share a slab" {
  customers = [
    saved.replace(`"Ben"`, `7`).replace(`"kerf":4`, `"kerf":40`),
    saved.replace(`[{"block":322,"number":4}]`, `[]`),
    saved.replace(`"number":2`, `"number":4`),
    saved.first_bytes(40),
  ].map(text => salvage(text).kept.holds.map(hold => hold.customer).join(", "))
  expect customers == ["Ada", "Ada", "Ben", "Hotel Miramare, Studio Bianchi, Okafor Kitchens"]
}

test "a field of any name and value is kept, and can't make a ledger unreadable" (
  name: Text,
  value: Map<Text, List<(Int?, Bool, Text)>>,
) {
  field = ",{json.quote("x{name}")}:{json.encode(value)}"
  text = `{"holds":[{"customer":"Ada","slabs":[{"block":114,"number":1?}]?}]?}`.replace("?", field)
  expect read_ledger(text).map(ledger => json.encode(ledger)) == text
  expect json.encode(salvage(text).kept) == text
}

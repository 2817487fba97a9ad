import ./plan { Place, Plan }
import ./samples { frozen, hold_of, job_of, rect, sample_slab, single }

fn two_slabs() -> List<Frozen<Slab>> { frozen([sample_slab(1), sample_slab(2)]) }

fn first_left(ledger: Ledger) -> Left { left_of(two_slabs()[0], ledger, two_slabs()) }

// Reserves one piece on whatever is left of the first slab.
fn reserve_piece(edit ledger: Ledger, customer: Str, piece: Rect) -> Hold {
  slab = first_left(ledger).slab() else panic("nothing is left")
  job = job_of([single(piece.width(), piece.height())])
  plan = Plan.checked(job, [slab], [Place { slab: 0, rect: piece }]) else panic("it doesn't fit")
  expect reserve(edit ledger, plan, customer, two_slabs())
  Hold.of(plan, customer)
}

fn cut(edit ledger: Ledger, customer: Str, piece: Rect) {
  hold = reserve_piece(edit ledger, customer, piece)
  remnants = remnants_from(hold, ledger, two_slabs())
  expect ledger.mark_as_cut(hold, remnants)
}

fn describe(left: Left) -> (Text, Rect)? {
  slab = try left.slab()
  (slab.id.label(), slab.outline.bounds())
}

const adas = rect(10, 10, 1010, 1910)
const bens = rect(1020, 10, 2020, 1910)

test "each cut leaves the remnant on its ticket, until the slab is used up" {
  var ledger = Ledger()
  cut(edit ledger, "Ada", adas)
  expect describe(first_left(ledger)) == ("1-1R1", rect(1014, 5, 2995, 1995))
  cut(edit ledger, "Ben", bens)
  expect describe(first_left(ledger)) == ("1-1R2", rect(2024, 10, 2990, 1990))
  cut(edit ledger, "Cy", rect(2030, 20, 2930, 1920))
  expect first_left(ledger) == :used_up
  expect left_of(two_slabs()[1], ledger, two_slabs()) == :stone(two_slabs()[1])

  // Each ticket still has the stone that it was reserved on.
  expect ledger.holds.map(
    hold => ticket_of(hold, ledger, two_slabs())?.plan.slabs[0].outline.bounds()
  ) == [rect(0, 0, 3000, 2000), rect(1014, 5, 2995, 1995), rect(2024, 10, 2990, 1990)]
}

test "a slab that's cut with no readable ticket is used up" {
  var ledger = Ledger()
  hold = hold_of("Ada", [1])
  expect ledger.reserve(hold)
    and ledger.mark_as_cut(hold, remnants_from(hold, Ledger(), two_slabs()))
  expect first_left(ledger) == :used_up
}

fn edited(ledger: Ledger, sound: Str, damaged: Str) -> Ledger {
  expect json.encode(ledger).contains(sound)
  json.decode<Ledger>(json.encode(ledger).replace(sound, damaged))
}

test "a remnant is damaged unless its ticket and its saved edges agree" {
  var ledger = Ledger()
  cut(edit ledger, "Ada", adas)
  (sound, damaged) = each(
    (`"left":1014`, `"left":14`),
    (`"left":1014`, `"left":1914`),
    (`"left":1014`, `"left":"far"`),
    (`"leaves"`, `"eaves"`),
    (`"leaves":`, `"leaves":null,"was":`),
    (`"kerf":4`, `"kerf":1`),
    (`"left":10,`, `"left":11,`),
    (`"layout"`, `"ayout"`),
  )
  expect first_left(edited(ledger, sound, damaged)) == :damaged
}

test "a ticket can't make its remnant larger than the cut before left it" {
  var ledger = Ledger()
  cut(edit ledger, "Ada", adas)
  _ = reserve_piece(edit ledger, "Ben", bens)
  grown = edited(ledger, `"edges":[{"left":1014`, `"edges":[{"left":14`)
  expect ticket_of(ledger.holds[1], ledger, two_slabs()) is not none
  expect ticket_of(grown.holds[1], grown, two_slabs()) is none
}

test "damage to an earlier job doesn't cost a later one its ticket or its remnant" {
  var ledger = Ledger()
  cut(edit ledger, "Ada", adas)
  cut(edit ledger, "Ben", bens)
  (sound, damaged) =
    each((`"leaves":{"left":1014`, `"leaves":{"left":"far"`), (`"left":10,`, `"left":11,`))
  expect first_left(edited(ledger, sound, damaged)) == first_left(ledger)
}

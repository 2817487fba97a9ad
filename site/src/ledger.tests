import ./samples { frozen, hold_of, job_of, pair, rect, sample_slab, saved_hold }

test "a hold that overlaps another reserves nothing" {
  var ledger = Ledger()
  expect ledger.reserve(hold_of("Ada", [1, 2]))
  expect not ledger.reserve(hold_of("Ben", [2, 3]))
  expect not ledger.is_reserved(SlabId { block: 1, number: 3 })
  expect ledger.hold_on(SlabId { block: 1, number: 2 })?.customer == "Ada"
}

test "releasing a hold twice leaves the next customer's alone" {
  var ledger = Ledger()
  expect ledger.reserve(hold_of("Ada", [1, 2]))
  expect ledger.release(hold_of("Ada", [1, 2]))
  expect ledger.reserve(hold_of("Ben", [1, 2]))
  expect not ledger.release(hold_of("Ada", [1, 2]))
  expect ledger.holds == [hold_of("Ben", [1, 2])]
}

test "a saved ledger that promises a slab twice isn't read" {
  var ledger = Ledger()
  expect ledger.reserve(hold_of("Ada", [1])) and ledger.reserve(hold_of("Ben", [2]))
  saved = json.encode(ledger)
  expect json.try_decode<Ledger>(saved) == ledger
  expect json.try_decode<Ledger>(saved.replace(`"number":2`, `"number":1`)) is none
}

test "a saved hold gives back its plan, but only on its own slabs" {
  slabs = frozen([sample_slab(1), sample_slab(2)])
  hold = json.decode<Hold>(saved_hold)
  plan = hold.plan_on(slabs) else panic("the layout keeps the rules")
  expect plan.job == job_of([pair(1000, 600)])
  expect plan.places == [Place { slab: 0, rect: rect(10, 20, 1010, 620) }]
  expect json.encode(Hold.of(plan, "Ada")) == saved_hold
  expect hold.plan_on(frozen([sample_slab(3), sample_slab(4)])) is none
}

test "no saved position, however wild, makes a ticket panic" (places: List<Place>) {
  layout = Layout { job: job_of(places.map(_ => pair(1000, 600))), places }
  hold = Hold { ..hold_of("Ada", [1, 2]), layout }
  plan = hold.plan_on(frozen([sample_slab(1), sample_slab(2)]))
  expect plan is none or plan?.places == places
}

fn hold_on_remnant(customer: Str, remnant: Int) -> Hold {
  Hold(customer, [SlabId { block: 1, number: 1, remnant }])
}

test "a cut job can't be released, and leaves only the next remnant to reserve" {
  var ledger = Ledger()
  ada = hold_of("Ada", [1])
  expect not ledger.mark_as_cut(ada, [none])
  expect ledger.reserve(ada) and not ledger.reserve(hold_on_remnant("Ben", 1))
  expect ledger.mark_as_cut(ada, [rect(5, 5, 2000, 1000)])
  cut = copy ledger.holds[0]
  expect ledger.reservations().is_empty() and ledger.cut_holds() == [cut]
  for stale in [copy ada, copy cut] {
    expect not ledger.release(stale)
      and not ledger.mark_as_cut(stale, [none])
      and not ledger.reserve(stale)
  }

  ben = hold_on_remnant("Ben", 1)
  expect ledger.reserve(ben) and ledger.mark_as_cut(ben, [rect(10, 10, 1000, 900)])
  expect not ledger.reserve(hold_on_remnant("Cy", 1)) and ledger.reserve(hold_on_remnant("Cy", 2))
  expect json.try_decode<Ledger>(json.encode(ledger)) == ledger
}

test "a cut job stays cut when either of its marks is lost" {
  var ledger = Ledger()
  expect ledger.reserve(hold_of("Ada", [1])) and ledger.mark_as_cut(hold_of("Ada", [1]), [none])
  saved = json.encode(ledger)
  expect saved
    == `{"holds":[{"customer":"Ada","slabs":[{"block":1,"number":1,"leaves":null}],"cut":true}]}`
  (sound, damaged) = each((`"cut"`, `"cu"`), (`true`, `false`), (`"leaves"`, `"eaves"`))
  expect json.decode<Ledger>(saved.replace(sound, damaged)).holds[0].is_cut()
}

test "a cut that's taken back is the reservation that it was, even if its marks are damaged" {
  var ledger = Ledger()
  ada = json.decode<Hold>(saved_hold)
  expect ledger.reserve(ada) and ledger.reserve(hold_of("Ben", [3])) and not ledger.take_back(ada)
  reserved = json.encode(ledger)
  expect ledger.mark_as_cut(ada, [rect(5, 700, 2000, 1900), none])
  (sound, damaged) = each(
    (`"cut"`, `"cut"`),
    (`"cut":true`, `"cut":false`),
    (`,"cut":true`, ""),
    (`,"leaves":null`, ""),
    (`"top":700`, `"top":"far"`),
  )
  expect json.encode(ledger).contains(sound)
  ledger = json.decode<Ledger>(json.encode(ledger).replace(sound, damaged))
  cut = copy ledger.holds[0]
  expect ledger.take_back(cut) and not ledger.take_back(cut)
  expect json.encode(ledger) == reserved
}

test "cuts of one slab are taken back from the last, and not while a remnant is reserved" {
  var ledger = Ledger()
  (ada, ben, cy) = (hold_of("Ada", [1, 2]), hold_on_remnant("Ben", 1), hold_on_remnant("Cy", 2))
  expect ledger.reserve(ada) and ledger.mark_as_cut(ada, [rect(5, 5, 2000, 1000), none])
  expect ledger.reserve(ben) and ledger.mark_as_cut(ben, [rect(10, 10, 1000, 900)])
  expect ledger.reserve(cy)
  (adas_cut, bens_cut) = (copy ledger.holds[0], copy ledger.holds[1])
  expect ledger.holds_on_remnants_of(adas_cut) == [bens_cut, cy]
  expect not ledger.take_back(adas_cut) and not ledger.take_back(bens_cut)
  expect ledger.release(cy) and not ledger.take_back(adas_cut)
  expect ledger.take_back(bens_cut) and ledger.holds == [adas_cut, ben]
  expect not ledger.take_back(adas_cut)
  expect ledger.release(ben) and ledger.take_back(adas_cut) and ledger.holds == [ada]
}

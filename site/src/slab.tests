import ./samples { crack_at, pit, rect, sample_slab }

test "a piece keeps the saw's width from the edge" {
  expect sample_slab(1).can_yield(rect(5, 5, 2995, 1995), 4)
  expect not sample_slab(1).can_yield(rect(3, 5, 2995, 1995), 4)
  expect not sample_slab(1).can_yield(rect(5, 5, 2995, 1997), 4)
}

test "a piece keeps the saw's width from the rim of a pit" {
  slab = sample_slab(1, flaws: [pit(1000, 500, 30)])
  expect slab.can_yield(rect(100, 100, 966, 900), 4)
  expect not slab.can_yield(rect(100, 100, 967, 900), 4)
  expect not slab.can_yield(rect(100, 100, 2000, 900), 4)
}

test "a crack rules out a piece that holds neither of its ends" {
  slab = sample_slab(1, flaws: [crack_at(1500)])
  expect not slab.can_yield(rect(1000, 800, 2000, 1200), 4)
  expect slab.can_yield(rect(1504, 800, 2500, 1200), 4)
}

test "an even slab shows its back" {
  expect sample_slab(1).on_face(rect(100, 50, 700, 450)) == rect(100, 50, 700, 450)
  expect sample_slab(2).on_face(rect(100, 50, 700, 450)) == rect(2300, 50, 2900, 450)
}

test "a slab is priced by its area" { expect sample_slab(1).price() == 6 * 420 }

test "a remnant is priced by its area, and a piece keeps the saw's width from its edges" {
  remnant = sample_slab(2, flaws: [crack_at(900)]).remnant(1, rect(1000, 100, 2058, 632))
    else panic("it's clear of the crack")
  expect remnant.id.label() == "1-2R1" and remnant.price() == 236 and remnant.is_turned_over()
  expect remnant.can_yield(rect(1005, 105, 2053, 627), 4)
  expect not remnant.can_yield(rect(1003, 105, 2053, 627), 4)
  expect not remnant.can_yield(rect(100, 700, 800, 1200), 4)
}

test "a remnant has to be useful, sound and on its slab" {
  edges = each(
    rect(1000, 100, 1899, 632),
    rect(800, 100, 2058, 632),
    rect(2000, 100, 3058, 632),
    rect(2058, 632, 1000, 100),
    rect(-Int.max_value(), 100, Int.max_value(), 632),
  )
  expect sample_slab(2, flaws: [crack_at(900)]).remnant(1, edges) is none
}

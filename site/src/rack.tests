import random
import ./job { Job }
import ./plan { Place }
import ./samples { frozen, hold_of, job_of, pair, rect, sample_slab, single }
import ./saved_ledger { read_ledger }
import ./search { Survey, search_block }
import ./stock

fn two_slabs() -> List<Frozen<Slab>> { frozen([sample_slab(1), sample_slab(2)]) }

fn first_left(ledger: Ledger) -> Left { left_of(two_slabs()[0], ledger, two_slabs()) }

// Reserves one piece on whatever is left of the first slab.
fn reserve_piece(edit ledger: Ledger, customer: Str, piece: Rect) -> Hold {
  slab = first_left(ledger).slab() else panic("nothing is left")
  job = job_of([single(piece.width(), piece.height())])
  plan = Plan.checked(job, [slab], [Place { slab: 0, rect: piece }]) else panic("it doesn't fit")
  expect reserve(edit ledger, plan, customer, two_slabs())
  Hold.of(plan, customer)
}

fn cut(edit ledger: Ledger, customer: Str, piece: Rect) {
  hold = reserve_piece(edit ledger, customer, piece)
  remnants = remnants_from(hold, ledger, two_slabs())
  expect ledger.mark_as_cut(hold, remnants)
}

fn describe(left: Left) -> (Text, Rect)? {
  slab = try left.slab()
  (slab.id.label(), slab.outline.bounds())
}

const adas = rect(10, 10, 1010, 1910)
const bens = rect(1020, 10, 2020, 1910)

test "each cut leaves the remnant on its ticket, until the slab is used up" {
  var ledger = Ledger()
  cut(edit ledger, "Ada", adas)
  expect describe(first_left(ledger)) == ("1-1R1", rect(1014, 5, 2995, 1995))
  cut(edit ledger, "Ben", bens)
  expect describe(first_left(ledger)) == ("1-1R2", rect(2024, 10, 2990, 1990))
  cut(edit ledger, "Cy", rect(2030, 20, 2930, 1920))
  expect first_left(ledger) == :used_up
  expect left_of(two_slabs()[1], ledger, two_slabs()) == :stone(two_slabs()[1])

  // Each ticket still has the stone that it was reserved on.
  expect ledger.holds.map(
    hold => ticket_of(hold, ledger, two_slabs())?.plan.slabs[0].outline.bounds()
  ) == [rect(0, 0, 3000, 2000), rect(1014, 5, 2995, 1995), rect(2024, 10, 2990, 1990)]
}

test "a slab that's cut with no readable ticket is used up" {
  var ledger = Ledger()
  hold = hold_of("Ada", [1])
  expect ledger.reserve(hold)
    and ledger.mark_as_cut(hold, remnants_from(hold, Ledger(), two_slabs()))
  expect first_left(ledger) == :used_up
}

fn edited(ledger: Ledger, sound: Str, damaged: Str) -> Ledger {
  expect json.encode(ledger).contains(sound)
  json.decode<Ledger>(json.encode(ledger).replace(sound, damaged))
}

test "a remnant is damaged unless its ticket and its saved edges agree" {
  var ledger = Ledger()
  cut(edit ledger, "Ada", adas)
  (sound, damaged) = each(
    (`"left":1014`, `"left":14`),
    (`"left":1014`, `"left":1914`),
    (`"left":1014`, `"left":"far"`),
    (`"leaves"`, `"eaves"`),
    (`"leaves":`, `"leaves":null,"was":`),
    (`"kerf":4`, `"kerf":1`),
    (`"left":10,`, `"left":11,`),
    (`"layout"`, `"ayout"`),
  )
  expect first_left(edited(ledger, sound, damaged)) == :damaged
}

test "a ticket can't make its remnant larger than the cut before left it" {
  var ledger = Ledger()
  cut(edit ledger, "Ada", adas)
  _ = reserve_piece(edit ledger, "Ben", bens)
  grown = edited(ledger, `"edges":[{"left":1014`, `"edges":[{"left":14`)
  expect ticket_of(ledger.holds[1], ledger, two_slabs()) is not none
  expect ticket_of(grown.holds[1], grown, two_slabs()) is none
}

test "damage to an earlier job doesn't cost a later one its ticket or its remnant" {
  var ledger = Ledger()
  cut(edit ledger, "Ada", adas)
  cut(edit ledger, "Ben", bens)
  (sound, damaged) =
    each((`"leaves":{"left":1014`, `"leaves":{"left":"far"`), (`"left":10,`, `"left":11,`))
  expect first_left(edited(ledger, sound, damaged)) == first_left(ledger)
}

test "a release isn't undone onto a remnant that has gone with its cut, unless it's back as it was" {
  var ledger = Ledger()
  cut(edit ledger, "Ada", adas)
  ben = reserve_piece(edit ledger, "Ben", bens)
  seen = copy ledger
  expect ledger.release(ben) and ledger.take_back(seen.holds[0])
  expect not restore(edit ledger, ben, seen, two_slabs())
  expect ledger.release(copy ledger.holds[0]) and not restore(edit ledger, ben, seen, two_slabs())

  // These leave a smaller remnant of the same name, none, and the very same one.
  piece = each(rect(10, 10, 1510, 1910), rect(10, 10, 2910, 1910), adas)
  cut(edit ledger, "Cy", piece)
  expect restore(edit ledger, ben, seen, two_slabs()) == (piece == adas)
  expect ledger.holds.has(ben) == (piece == adas)
}

test "a release is undone though the cut before it is damaged or was given up" {
  var ledger = Ledger()
  cut(edit ledger, "Ada", adas)
  ben = reserve_piece(edit ledger, "Ben", bens)
  ledger = edited(ledger, `"leaves":{"left":1014`, `"leaves":{"left":"far"`)
  if each(true, false) {
    ledger = Ledger()
    expect ledger.reserve(ben)
  }

  seen = copy ledger
  expect ledger.release(ben) and restore(edit ledger, ben, seen, two_slabs()) and ledger == seen
}

fn calacatta() -> List<Frozen<Slab>> { stock.blocks()[6].slabs }

// Every piece of a plan, with the number of the slab that it's on.
fn pieces_of(plan: Plan) -> List<(Int, Rect)> {
  var pieces = List<(Int, Rect)>()
  for at, slab in plan.slabs {
    pieces += plan.pieces_on(at).map(piece => (slab.id.number, plan.places[piece].rect))
  }

  pieces
}

// The test keeps its own record of what was sawn, as the sawyer would. Its plans are of any age, as
// from a tab that was left open, and so are the holds that it releases, restores, cuts and takes
// back. A job that's taken back was never sawn.
test "whatever is done, no sawn stone is offered or reserved, and none is reserved twice" {
  set_time_limit(2m)
  stocked = calacatta()
  var rng = random.new(each(0..12)), ledger = Ledger(), deepest = 0, taken_back = 0
  var offers = List<Offer>(), made = List<(Hold, Offer, Ledger)>(), cuts = List<(Text, Offer)>()
  for step in 0..180 {
    var expected = Map.of(stocked, slab => (slab.id.number, some(slab.outline.bounds())))
    for (_, done) in cuts {
      for at, slab in done.plan.slabs { expected[slab.id.number] = done.remnants[at] }
    }

    left = stocked.filter_map(slab => left_of(slab, ledger, stocked).slab())
    expect left.map(slab => some(slab.outline.bounds()))
      == expected.values().filter(it => it is not none)
    deepest = max(deepest, left.map(slab => slab.id.remnant).max() else 0)
    if step % 3 == 0 {
      (length, width) = (rng.between(300, 1300), rng.between(200, 700))
      piece = if rng.chance(0.3) {
        pair(length, width)
      } else {
        single(length, width, vein: :either)
      }

      job = Job { pieces: [piece], kerf: rng.between(1, 12) }
      found = search_block(job, left.map(Survey.of), ledger).offers
      for offer in found { expect_uncut(offer.plan, cuts, stocked) }
      offers += found[..min(2, found.size)]
    }

    offer = offers[max(0, offers.size - 1 - rng.below(4))]
    if reserve(edit ledger, offer.plan, "{step}", stocked) {
      made.push((Hold.of(offer.plan, "{step}"), offer, ledger))
    }

    (hold, booked, seen) = made[max(0, made.size - 1 - rng.below(5))]
    match rng.below(5) {
      0 => _ = ledger.release(hold)
      1 => _ = restore(edit ledger, hold, seen, stocked)
      2 => if not cuts.is_empty() {
        if rng.chance(0.5) {
          for held in ledger.reservations() { expect ledger.release(held) }
        }

        at = max(0, cuts.size - 1 - rng.below(3))
        (customer, mistake) = copy cuts[at]
        later = cuts[at + 1..].flat_map(it => it.1.plan.slab_ids())
          + ledger.reservations().flat_map(it => it.slab_ids())
        is_last = later.all(id => mistake.plan.slabs.all(slab => slab.id.number != id.number))
        marked = copy ledger.cut_holds().filter(it => it.customer == customer)[0]
        expect ledger.take_back(marked) == is_last
        if is_last {
          expect ledger.holds.has(Hold.of(mistake.plan, customer))
          if rng.chance(0.5) { expect ledger.release(Hold.of(mistake.plan, customer)) }
          _ = cuts.remove(at)
          taken_back += 1
        }
      }
      else => if mark_as_cut(edit ledger, hold, booked.remnants, stocked) {
        cuts.push((hold.customer, booked))
      }
    }

    ledger = read_ledger(json.encode(ledger)) else panic("what was saved can be read")
    numbers = ledger.reservations().flat_map(it => it.slabs.map(slab => slab.number))
    expect Set.of(numbers).size == numbers.size
    for held in ledger.reservations() {
      plan = (ticket_of(held, ledger, stocked) else panic("it has its ticket")).plan
      expect_uncut(plan, cuts, stocked)
      expect plan.slabs.all(slab => is_on_rack(slab, ledger, stocked))
    }
  }

  expect deepest >= 3 and taken_back >= 2
}

// The plan would do on the whole slabs too, and keeps the saw's width from all that was sawn.
fn expect_uncut(plan: Plan, cuts: [(Text, Offer)], stocked: [Frozen<Slab>]) {
  sawn = cuts.flat_map(((_, done)) => pieces_of(done.plan))
  expect Plan.checked(plan.job, plan.slabs.map(slab => stocked[slab.id.number - 1]), plan.places)
    is not none
  for (number, piece) in pieces_of(plan) {
    expect sawn.all(((on, gone)) => on != number or gone.is_apart(piece, plan.job.kerf))
  }
}

test "no sawn stone comes back when any one character of a cut job is lost" {
  set_time_limit(2m)
  stocked = calacatta()
  var ledger = Ledger()
  for customer in ["Ada", "Ben"] {
    left = left_of(stocked[2], ledger, stocked).slab() else panic("there's a remnant")
    offer = search_block(job_of([single(1500, 600)]), [Survey.of(left)], ledger).offers[0]
    expect reserve(edit ledger, offer.plan, customer, stocked)
    expect mark_as_cut(edit ledger, Hold.of(offer.plan, customer), offer.remnants, stocked)
  }

  (saved, sound) = (json.encode(ledger), left_of(stocked[2], ledger, stocked))
  expect sound.slab()?.id.label() == "322-3R2"
  var times_damaged = 0
  for at in 0..saved.size {
    damaged =
      read_ledger(concat([saved.bytes[..at], saved.bytes[at + 1..]]).utf8_lossy()) else continue
    expect damaged.reservations().is_empty()
    left = left_of(stocked[2], damaged, stocked)
    expect left == sound or left == :damaged
    times_damaged += Int(left == :damaged)
  }

  expect times_damaged > 100
}

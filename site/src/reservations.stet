// Reads and saves the ledger, which the browser keeps and its tabs share. Nothing here speaks to
// the person at the page: reservation_actions.stet asks the questions and shows the toasts.
import json
import storage
import ./desk
import ./geometry { Rect }
import ./ledger { Hold, Ledger }
import ./plan { Plan }
import ./rack
import ./saved_ledger { read_ledger }
import ./slab { Slab }
import ./stock

const key = "reservations"

// `:unsent` is the area that outlasts a crash. Earlier versions of the page saved in `:local`.
live saved = storage.slot(key, stock.opening_ledger(), from_text: read_ledger, area: :unsent)
live saved_earlier = storage.slot(key, stock.opening_ledger(), from_text: read_ledger)

// An earlier version's save counts until this version has one, whether or not that can be read.
// The ledger that's shown and the text that's changed both go by this.
fn or_earlier<T>(take newest: T?, take earlier: T?) -> T? { newest else earlier }

type Reading = readable(Ledger) | unreadable

// This is none if the slot's area has nothing saved.
fn reading_of(slot: storage.slot<Ledger>) -> Reading? {
  if slot.is_unreadable { :unreadable } else { :readable(try slot.found) }
}

// This is none while what's saved can't be read.
pub live ledger: Ledger? = match or_earlier(reading_of(@saved), reading_of(@saved_earlier)) {
  some(:readable(found)) => found
  some(:unreadable) => none
  none => stock.opening_ledger()
}

// `newest` is the text in `:unsent`.
fn text_that_counts(newest: Text?) -> Text? { or_earlier(newest, Storage.get(:local, key)) }

// Unless a change is `saved`, it hasn't happened. One that's `refused` would have broken a rule.
pub type Outcome = saved | refused | unreadable | not_saved

// The five changes that the page can make, which all go through `save`. A claim in app.stet names
// `mark_as_cut`, to say that a yes comes first. `stocked` has the yard's slabs as they came.

// This is refused unless the plan is for the job that's on the desk, and all of its stone is free.
pub fn reserve(plan: Plan, customer: Str, stocked: [Frozen<Slab>]) -> Outcome {
  claim if result == :saved { Storage.set_if_unchanged returned true }

  // What's reserved has just the pieces and the saw that are on the form.
  claim if result == :saved {
    plan.job.kerf == (old desk.draft).kerf
      and (old desk.draft).job() is some(typed)
      and is_permutation(plan.job.pieces, typed.pieces)
  }

  if desk.draft.mismatch_with(plan.job) is not none { return :refused }
  save(it => rack.reserve(edit it, plan, customer, stocked))
}

pub fn release(hold: Hold) -> Outcome { save(it => it.release(hold)) }

// `seen` is the ledger that the hold was released from.
pub fn undo_release(hold: Hold, seen: Ledger, stocked: [Frozen<Slab>]) -> Outcome {
  save(it => rack.restore(edit it, hold, seen, stocked))
}

pub fn mark_as_cut(hold: Hold, remnants: [Rect?], stocked: [Frozen<Slab>]) -> Outcome {
  claim if result == :saved { Storage.set_if_unchanged(area: :unsent) returned true }

  save(it => rack.mark_as_cut(edit it, hold, remnants, stocked))
}

pub fn take_back(hold: Hold) -> Outcome {
  claim if result == :saved { Storage.set_if_unchanged(area: :unsent) returned true }

  save(it => it.take_back(hold))
}

// Whatever comes of the change, this tab then shows the newest ledger.
fn save(change: pure fn(edit Ledger) -> Bool) -> Outcome {
  outcome = write_change(change)
  @saved.read_again()
  @saved_earlier.read_again()
  outcome
}

// Makes a change to the newest saved ledger, which this tab may not have heard of yet. The slot
// only reads. Its own `change` would save over text that can't be read, and after a failed save it
// would show a reservation that no other tab has, and stop hearing of theirs.
//
// Only `save` calls this. It's a function of its own so that a claim in app.stet can name it.
fn write_change(change: pure fn(edit Ledger) -> Bool) -> Outcome {
  claim before Storage.set_if_unchanged(_, _, replaced, _) {
    if replaced is some(text) { read_ledger(text) is not none }
  }

  // Nor is an earlier version's text passed over.
  claim before Storage.set_if_unchanged(_, _, _, _) {
    text_that_counts returned none or read_ledger returned some(_)
  }

  // A change that's said to be saved outlasts a crash.
  claim if result == :saved { Storage.set_if_unchanged(area: :unsent) returned true }

  newest = Storage.get(:unsent, key)
  var changed = stock.opening_ledger()
  if text_that_counts(newest) is some(text) { changed = read_ledger(text) else return :unreadable }
  if not change(edit changed) { return :refused }
  if Storage.set_if_unchanged(:unsent, key, newest, json.encode(changed)) {
    :saved
  } else {
    :not_saved
  }
}

// Recovery, which is the one way to save over text that can't be read.

pub fn saved_text() -> Text? { text_that_counts(Storage.get(:unsent, key)) }

// Keeps a copy of the damaged text, and leaves alone any that another tab has saved since. A
// claim in app.stet names this too, to say that a yes comes first.
pub fn replace_unreadable(damaged: Str, kept: Ledger) -> Bool {
  claim if result { Storage.set_if_unchanged(area: :unsent) returned true }

  newest = Storage.get(:unsent, key)
  text_that_counts(newest) == damaged
    and Storage.set(:unsent, "{key}.unread", damaged)
    and Storage.set_if_unchanged(:unsent, key, newest, json.encode(kept))
}

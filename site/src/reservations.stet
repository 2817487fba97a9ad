// The yard's reservations and cut jobs, which are saved in the browser and shared by its tabs.
import json
import storage
import widgets/toasts
import ./desk
import ./geometry { Rect }
import ./ledger { Hold, Ledger }
import ./plan { Plan }
import ./question
import ./rack
import ./reservation_words
import ./saved_ledger { read_ledger, salvage }
import ./slab { Slab }
import ./stock

const key = "reservations"

// `:unsent` is the area that outlasts a crash. Earlier versions of the page saved in `:local`,
// which is read until the first save.
live saved = storage.slot(key, stock.opening_ledger(), from_text: read_ledger, area: :unsent)
live earlier = storage.slot(key, stock.opening_ledger(), from_text: read_ledger)

// This is none while what's saved can't be read.
pub live ledger: Ledger? = if @saved.is_unreadable {
  none
} else if @saved.found is some(found) {
  found
} else if @earlier.is_unreadable {
  none
} else {
  @earlier.value
}

pub type Outcome = saved | refused | unreadable | not_saved

// Makes a change to the newest saved ledger, which this tab may not have heard of yet. The slot
// only reads. Its own `change` would save over text that can't be read, and after a failed save it
// would show a reservation that no other tab has, and stop hearing of theirs.
pub fn change_ledger(change: pure fn(edit Ledger) -> Bool) -> Outcome {
  claim before Storage.set_if_unchanged(_, _, replaced, _) {
    if replaced is some(text) { read_ledger(text) is not none }
  }

  // Nor is an earlier version's text passed over.
  claim before Storage.set_if_unchanged(_, _, _, _) {
    or_earlier returned none or read_ledger returned some(_)
  }

  // A change that's said to be saved outlasts a crash.
  claim if result == :saved { Storage.set_if_unchanged(area: :unsent) returned true }

  newest = Storage.get(:unsent, key)
  var changed = stock.opening_ledger()
  if or_earlier(newest) is some(text) { changed = read_ledger(text) else return :unreadable }
  if not change(edit changed) { return :refused }
  if Storage.set_if_unchanged(:unsent, key, newest, json.encode(changed)) {
    :saved
  } else {
    :not_saved
  }
}

fn or_earlier(text: Text?) -> Text? {
  if text is none { Storage.get(:local, key) } else { text }
}

fn save(change: pure fn(edit Ledger) -> Bool) -> Outcome {
  outcome = change_ledger(change)
  @saved.read_again()
  @earlier.read_again()
  if outcome == :not_saved { toasts.show(reservation_words.save_failed, kind: :error) }
  outcome
}

// Returns false, and reserves nothing, unless the plan is for the job that's on the desk, all of
// its stone is free, and that was saved. `slabs` is the yard's stock.
pub fn reserve(plan: Plan, customer: Str, slabs: [Frozen<Slab>]) -> Bool {
  claim if result { Storage.set_if_unchanged returned true }
  claim if result { (old desk.draft).mismatch_with(plan.job) is none }

  // What's reserved has just the pieces and the saw that are on the form.
  claim if result {
    plan.job.kerf == (old desk.draft).kerf
      and (old desk.draft).job() is some(typed)
      and is_permutation(plan.job.pieces, typed.pieces)
  }

  if desk.draft.mismatch_with(plan.job) is not none { return false }
  save(it => rack.reserve(edit it, plan, customer, slabs)) == :saved
}

pub action release(hold: Hold, slabs: List<Frozen<Slab>>) {
  overlap if running

  seen = copy (@ledger else return)
  if save(it => it.release(hold)) != :saved { return }

  // This is the last copy of the hold, so the Undo is offered again if it couldn't be saved.
  while await toasts.show_with_button(reservation_words.released(hold), "Undo") {
    match save(it => rack.restore(edit it, hold, seen, slabs)) {
      :saved => return
      :refused => {
        why = if @ledger is some(now) and hold.slab_ids().all(id => now.is_free(id)) {
          reservation_words.cannot_undo_onto_lost_remnant
        } else {
          reservation_words.cannot_undo_onto_taken_slab
        }

        toasts.show(why, kind: :error)
        return
      }
      :unreadable | :not_saved => {}
    }
  }
}

// A cut puts remnants on sale and writes off the rest, so this asks first.
pub action ask_to_cut(hold: Hold, slabs: List<Frozen<Slab>>) {
  skip if running

  remnants = rack.remnants_from(hold, @ledger else return, slabs)
  if not await question.ask(reservation_words.cut_question(hold, remnants)) { return }
  match save_cut(hold, remnants, slabs) {
    :saved => toasts.show(reservation_words.marked_as_cut(hold), kind: :success)
    :refused => toasts.show(reservation_words.reservation_has_changed, kind: :error)
    :unreadable | :not_saved => {}
  }
}

pub fn save_cut(hold: Hold, remnants: [Rect?], slabs: [Frozen<Slab>]) -> Outcome {
  claim if result == :saved { Storage.set_if_unchanged(area: :unsent) returned true }

  save(it => rack.mark_as_cut(edit it, hold, remnants, slabs))
}

// If the job was sawn after all, its stone could be released and sold again, so this asks first.
pub action ask_to_take_back(job: Hold, slabs: List<Frozen<Slab>>) {
  skip if running

  seen = copy (@ledger else return)
  if not seen.jobs_on_remnants_of(job).is_empty() {
    explain_refusal(job)
    return
  }

  cut = slabs.filter(slab => job.has_part_of(slab.id))
  racked = cut.filter_map(slab => rack.left_of(slab, seen, slabs).slab())
  damaged = cut.filter(slab => rack.left_of(slab, seen, slabs) == :damaged).map(slab => slab.id)
  if not await question.ask(reservation_words.take_back_question(job, racked, damaged)) { return }
  match save_take_back(job) {
    :saved => toasts.show(reservation_words.taken_back(job), kind: :success)
    :refused => explain_refusal(job)
    :unreadable | :not_saved => {}
  }
}

pub fn save_take_back(job: Hold) -> Outcome {
  claim if result == :saved { Storage.set_if_unchanged(area: :unsent) returned true }

  save(it => it.take_back(job))
}

fn explain_refusal(job: Hold) {
  now = @ledger else return
  others = now.jobs_on_remnants_of(job)
  if now.holds.has(job) and not others.is_empty() {
    toasts.show(reservation_words.cannot_take_back(job, others), kind: :error)
  } else {
    toasts.show(reservation_words.cut_has_changed, kind: :error)
  }
}

// Offers to go on with the reservations that can still be read.
pub action recover() {
  skip if running

  damaged = or_earlier(Storage.get(:unsent, key)) else return
  found = salvage(damaged)
  if not await question.ask(reservation_words.recovery_question(found)) { return }
  if not replace_ledger(damaged, found.kept) {
    toasts.show(reservation_words.save_failed, kind: :error)
  }
}

// Keeps a copy of the damaged text, and leaves alone any that another tab has saved since.
pub fn replace_ledger(damaged: Str, kept: Ledger) -> Bool {
  claim if result { Storage.set_if_unchanged(area: :unsent) returned true }

  newest = Storage.get(:unsent, key)
  or_earlier(newest) == damaged
    and Storage.set(:unsent, "{key}.unread", damaged)
    and Storage.set_if_unchanged(:unsent, key, newest, json.encode(kept))
}

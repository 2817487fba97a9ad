// What the buttons on layouts and reservations do. Each asks first if it has to, has
// reservations.stet make the change, and says how that went.
import widgets/toasts
import ./ledger { Hold }
import ./plan { Plan }
import ./question
import ./rack
import ./reservation_words
import ./reservations
import ./saved_ledger { salvage }
import ./yard

// Returns whether it was reserved. If it's refused, the open layout already says why.
pub fn reserve(plan: Plan, customer: Str) -> Bool {
  outcome = reservations.reserve(plan, customer, yard.stocked)
  match outcome {
    :saved => show_success(reservation_words.reserved(plan.slab_ids(), customer))
    :not_saved => show_error(reservation_words.save_failed)
    :refused | :unreadable => {}
  }

  outcome == :saved
}

pub action release(hold: Hold) {
  overlap if running

  seen = copy (reservations.ledger else return)
  outcome = reservations.release(hold)
  if outcome == :not_saved { show_error(reservation_words.save_failed) }
  if outcome != :saved { return }

  // This is the last copy of the hold, so the Undo is offered again if it couldn't be saved.
  while await toasts.show_with_button(reservation_words.released(hold), "Undo") {
    match reservations.undo_release(hold, seen, yard.stocked) {
      :saved => return
      :refused => {
        refuse_undo(hold)
        return
      }
      :not_saved => show_error(reservation_words.save_failed)
      :unreadable => {}
    }
  }
}

fn refuse_undo(hold: Hold) {
  if reservations.ledger is some(now) and hold.slab_ids().all(id => now.is_free(id)) {
    show_error(reservation_words.cannot_undo_onto_lost_remnant)
  } else {
    show_error(reservation_words.cannot_undo_onto_taken_slab)
  }
}

// A cut puts remnants on sale and writes off the rest, so this asks first.
pub action ask_to_cut(hold: Hold) {
  skip if running

  remnants = rack.remnants_from(hold, reservations.ledger else return, yard.stocked)
  if not await question.ask(reservation_words.cut_question(hold, remnants)) { return }
  match reservations.mark_as_cut(hold, remnants, yard.stocked) {
    :saved => show_success(reservation_words.marked_as_cut(hold))
    :refused => show_error(reservation_words.reservation_has_changed)
    :not_saved => show_error(reservation_words.save_failed)
    :unreadable => {}
  }
}

// If the job was sawn after all, its stone could be released and sold again, so this asks first.
pub action ask_to_take_back(hold: Hold) {
  skip if running

  if not (reservations.ledger else return).holds_on_remnants_of(hold).is_empty() {
    refuse_taking_back(hold)
    return
  }

  ids = yard.stocked.map(slab => slab.id).filter(id => hold.has_part_of(id))
  remnants = ids.filter_map(id => yard.left_of(id).slab())
  damaged = ids.filter(id => yard.left_of(id) == :damaged)
  if not await question.ask(reservation_words.take_back_question(hold, remnants, damaged)) {
    return
  }

  match reservations.take_back(hold) {
    :saved => show_success(reservation_words.taken_back(hold))
    :refused => refuse_taking_back(hold)
    :not_saved => show_error(reservation_words.save_failed)
    :unreadable => {}
  }
}

fn refuse_taking_back(hold: Hold) {
  now = reservations.ledger else return
  others = now.holds_on_remnants_of(hold)
  if now.holds.has(hold) and not others.is_empty() {
    show_error(reservation_words.cannot_take_back(hold, others))
  } else {
    show_error(reservation_words.cut_has_changed)
  }
}

// Offers to go on with the reservations that can still be read. Until then the whole page says that
// they can't be, which is why no change above has a toast for that.
pub action ask_to_recover() {
  skip if running

  damaged = reservations.saved_text() else return
  found = salvage(damaged)
  if not await question.ask(reservation_words.recovery_question(found)) { return }
  if not reservations.replace_unreadable(damaged, found.kept) {
    show_error(reservation_words.save_failed)
  }
}

fn show_success(message: Str) { toasts.show(message, kind: :success) }

fn show_error(message: Str) { toasts.show(message, kind: :error) }

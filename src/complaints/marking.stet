// When a complaint may be marked as a duplicate of another. A duplicate is never fixed or ruled on.
// The client may give up any repeat like that, but the agency needs an original to take its place.
import error
import ../access { Viewer }
import ../complaint { Complaint }
import ../complaints { named }
import ../judging { Report }
import ../orders
import ../rules
import ../state { State }
import ../terms { Terms }

// Fails unless the viewer may mark this complaint as a duplicate of that original.
pub fn require_duplicate(state: State, viewer: Viewer, id: Str, original_id: Str) {
  (repeat, original) = (viewer.read(state.complaints.get(id)), named(state, viewer, original_id))
  repeat.require_markable()
  if id == original_id or not repeat.is_repeat_of(original) {
    fail error.conflict(
      "The original has to be another complaint with this delivery, requirement and device, and not a duplicate.",
      code: "not_a_repeat",
    )
  }

  if not viewer.is_allowed(:give_up) { require_stand_in(state, viewer, id, repeat, original) }
}

// All that the agency's marking needs, beyond what the client's does. `id` is the repeat's.
fn require_stand_in(state: State, viewer: Viewer, id: Str, repeat: Complaint, original: Complaint) {
  if original.progress is not :open {
    fail not_covered("The original isn't open, so only the client can mark this.")
  }

  // The agency owes nothing for extra work, so any open original will do.
  if repeat.verdict is :extra_work { return }
  if may_oblige_less(original, repeat) {
    fail not_covered(
      "The original may oblige the agency to less, so only the client can mark this."
    )
  }

  order_id = viewer.read(state.deliveries.get(repeat.filing.delivery)).order
  (shown, terms) = (original.filing.report, orders.terms_of(state, viewer, order_id))
  if not shown.is_as_bad_as(repeat.filing.report.result, terms)
      or not is_as_bad_as_reopenings(state, viewer, id, shown, terms) {
    fail not_covered(
      "This has a result that may be worse than the original's, so only the client can mark it."
    )
  }
}

fn not_covered(why: error.Sentence) -> error.Error { error.conflict(why, code: "not_covered") }

// Whether the agency owes less for the original than for this defect, or could alone make it so.
fn may_oblige_less(original: Complaint, defect: Complaint) -> Bool {
  if original.verdict.is_milder_than(defect.verdict) { return true }

  // The client didn't give that ruling with `defect` in mind.
  if original.concedes_below(defect.verdict) { return true }

  // If only the sponsors made it a defect, a fix that just meets the terms isn't enough.
  not defect.proposed.reason.is_breach and original.proposed.reason.is_breach
}

// Whether the `shown` report is at least as bad as each result that reopened this complaint.
fn is_as_bad_as_reopenings(
  state: State,
  viewer: Viewer,
  id: Str,
  shown: Report,
  terms: Terms,
) -> Bool {
  claim result == rules.is_never_reopened_worse(state, id, shown, terms)

  state.events.all().under(id).keys().all(key => {
    :reopen(found) = viewer.read(state.events.get(key)).step else return true
    shown.is_as_bad_as(found, terms)
  })
}

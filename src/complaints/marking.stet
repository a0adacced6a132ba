// When a complaint may be marked as a duplicate of another.
import error
import ../access { Viewer }
import ../complaints { named }
import ../judging { Report }
import ../orders
import ../rules
import ../state { State }
import ../terms { Terms }
import ./saving { action_for }

// Whether the `shown` report is at least as bad as each result that reopened this complaint.
fn covers_reopenings(state: State, viewer: Viewer, id: Str, shown: Report, terms: Terms) -> Bool {
  claim result == rules.is_never_reopened_worse(state, id, shown, terms)

  state.events.all().under(id).keys().all(key => {
    :reopen(found) = viewer.read(state.events.get(key)).step else return true
    shown.is_as_bad_as(found, terms)
  })
}

// Fails unless the viewer may mark this complaint as a duplicate of that original.
pub fn require_duplicate(state: State, viewer: Viewer, id: Str, original_id: Str) {
  (repeat, original) = (viewer.read(state.complaints.get(id)), named(state, viewer, original_id))
  repeat.require_markable()
  if id == original_id or not repeat.is_repeat_of(original) {
    fail error.conflict(
      "The original has to be another complaint with this delivery, requirement and device, and not a duplicate.",
      code: "not_a_repeat",
    )
  }

  // Whoever could close it may give it up. For anyone else, the original has to take its place.
  if viewer.is_allowed(action_for(:close)) { return }
  if original.progress is not :open {
    fail error.conflict(
      "The original isn't open, so only the client can mark this.",
      code: "not_covered",
    )
  }

  if not original.weighs_as_much_as(repeat) {
    fail error.conflict(
      "The original may oblige the agency to less, so only the client can mark this.",
      code: "not_covered",
    )
  }

  if repeat.verdict is :extra_work { return }
  order_id = viewer.read(state.deliveries.get(repeat.filing.delivery)).order
  (shown, terms) = (original.filing.report, orders.terms_of(state, viewer, order_id))
  if not shown.is_as_bad_as(repeat.filing.report.result, terms)
      or not covers_reopenings(state, viewer, id, shown, terms) {
    fail error.conflict(
      "This has a result that may be worse than the original's, so only the client can mark it.",
      code: "not_covered",
    )
  }
}

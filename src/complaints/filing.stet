// Filing a new complaint, and when that's refused.
import error
import server/saved_state { Tx }
import ../access { Viewer }
import ../complaint { Complaint, Filing, Topic, topic_of }
import ../delivery { Delivery }
import ../errors
import ../judging { Report, is_breach, judge }
import ../orders
import ../review { Time }
import ../room
import ../rows { opened }
import ../stamp { Stamp }
import ../state { State }
import ../words { Prose }
import ./saving { is_saved, save }

// Past this, a delivery only takes an urgent report (see src/room.stet).
const max_per_delivery = 2_000

// The order that has asked for this since the delivery, if any, so that it isn't quoted again.
fn later_order_for(state: State, viewer: Viewer, delivery: Delivery, report: Report) -> Text? {
  latest = try viewer.read(state.milestones.get(delivery.milestone)).in_force
  is_ordered = is_breach(orders.terms_of(state, viewer, latest), report)
    and not is_breach(orders.terms_of(state, viewer, delivery.order), report)
  if is_ordered { latest } else { none }
}

// The agency doesn't warrant what it has since been told to change, once it has delivered that.
fn require_still_owed(state: State, viewer: Viewer, delivery: Delivery, report: Report) {
  latest_id = viewer.read(state.milestones.get(delivery.milestone)).latest_delivery
    else panic("the milestone has this delivery")
  latest = viewer.read(state.deliveries.get(latest_id))
  if not is_breach(orders.terms_of(state, viewer, latest.order), report) {
    fail error.conflict("A later delivery's terms don't make this a defect.", code: "superseded")
  }
}

fn is_ruled(state: State, topic: Topic) -> Bool {
  state.complaints.count_by(it => it.lowered, topic) > 0
}

fn first_ruled(state: State, topic: Topic) -> Text {
  state.complaints.all_with_key(it => it.lowered, topic).limit(1).keys()[0]
}

// Files a complaint about one of the viewer's deliveries, and returns it with its id.
pub fn add_complaint(
  edit state: State,
  edit tx: Tx,
  viewer: Viewer,
  delivery_id: Str,
  report: Report,
  note: Prose,
) -> (Text, Complaint) {
  // A client who reports a blocking defect in time isn't silent. Even if they're refused, the clock
  // isn't left running, or set to start again, unless the sponsors have lowered the same report.
  claim if blocks_in_time(old state, delivery_id, report, tx.now)
      and (viewer.is_allowed(:refile) or not is_ruled(old state, topic_of(delivery_id, report))) {
    opened(state.deliveries.row(delivery_id)) is some(later)
      and later.review.is_paused(tx.now)
      and later.review.deadline() is none
  }

  // Nor is a holdback left to be released over one that's reported under warranty.
  claim if blocks_under_warranty(old state, delivery_id, report, tx.now)
      and (viewer.is_allowed(:refile) or not is_ruled(old state, topic_of(delivery_id, report))) {
    opened(state.deliveries.row(delivery_id)) is some(later)
      and later.release_at() is none
      and later.released == opened((old state).deliveries.row(delivery_id))?.released
  }

  // The rules' proofs for the route go by these.
  claim if succeeds {
    is_saved(old state, state, viewer, result.0, result.1, tx.now)
  }

  claim if succeeds and result.1.filing.under_warranty {
    opened(state.deliveries.row(delivery_id))?.warranty_until() is some(end) and tx.now < end
  }

  var delivery = viewer.read(state.deliveries.get(delivery_id))
  delivery.advance(tx.now)
  delivery.require_open_to_complaints(tx.now)
  filing = Filing {
    delivery: delivery_id,
    note,
    report,
    covered_by: later_order_for(state, viewer, delivery, report),
    filed: Stamp { by: tx.user_id, at: tx.now },
    under_warranty: delivery.review.acceptance is not none,
  }

  complaint = Complaint(filing, orders.terms_of(state, viewer, delivery.order))
  if complaint.filing.under_warranty and complaint.verdict is not :extra_work {
    require_still_owed(state, viewer, delivery, report)
  }

  topic = topic_of(delivery_id, report)
  if complaint.verdict is not :extra_work
      and is_ruled(state, topic)
      and not viewer.is_allowed(:refile) {
    fail errors.already_ruled(first_ruled(state, topic))
  }

  is_full = state.complaints.count_by(it => it.delivery, delivery_id) >= max_per_delivery
  if is_full and not room.is_urgent(delivery, complaint, none) {
    fail error.conflict("This delivery has as many complaints as it may.", code: "quota")
  }

  id = tx.new_id()
  if state.complaints.has(id) { panic("a new id isn't in use") }
  save(edit state, viewer, id, complaint, tx.now)
  prove opened(state.deliveries.row(delivery_id)) is some(later)
    and later.review.holds.get(id) == complaint.hold()
  prove opened(state.deliveries.row(delivery_id)) is some(later)
    and later.review.acceptance == delivery.review.acceptance
  (id, complaint)
}

spec fn blocks_in_time(state: State, delivery_id: Str, report: Report, now: Time) -> Bool {
  opened(state.deliveries.row(delivery_id)) is some(delivery)
    and delivery.review.acceptance is none
    and delivery.review.counted_by(now) < delivery.review.period
    and opened(state.orders.row(delivery.order)) is some(order)
    and judge(order.proposal.terms, report) returns judgment
    and judgment.verdict is :blocking_defect
}

spec fn blocks_under_warranty(state: State, delivery_id: Str, report: Report, now: Time) -> Bool {
  opened(state.deliveries.row(delivery_id)) is some(delivery)
    and delivery.warranty_until() is some(end)
    and now < end
    and opened(state.orders.row(delivery.order)) is some(order)
    and judge(order.proposal.terms, report) returns judgment
    and judgment.verdict is :blocking_defect
    and opened(state.milestones.row(delivery.milestone))?.latest_delivery is some(latest_id)
    and opened(state.deliveries.row(latest_id)) is some(latest)
    and opened(state.orders.row(latest.order)) is some(current)
    and is_breach(current.proposal.terms, report)
}

// What links a delivery's clock and holdback to its complaints. `State.rules` proves that every
// change keeps `holds_agree` true, so the lemmas here are about every state that the server can
// reach.
import ./review { Time }
import ./rows { opened }
import ./state { State }

// A delivery's review has each of its complaints' holds, and no others. That leaves out one that's
// accepted with no warranty, since an earlier build stopped tracking those.
pub spec fn holds_agree(state: State) -> Bool {
  opaque

  (every id: Text {
    if opened(state.complaints.row(id)) is some(complaint) {
      opened(state.deliveries.row(complaint.filing.delivery)) is some(delivery)
        and ((delivery.review.acceptance is not none and delivery.warranty_days == 0)
          or delivery.review.holds.get(id) == complaint.hold())
    }
  })
    and (every delivery_id: Text, id: Text {
      if opened(state.deliveries.row(delivery_id)) is some(delivery)
          and delivery.review.holds.has(id) {
        opened(state.complaints.row(id))?.filing.delivery == delivery_id
      }
    })
}

pub proof fn holds_agree_at_first() { claim holds_agree(State {}) }

// Silence never accepts a delivery over a blocking defect that the client can still reopen, or that
// nobody has fixed. For a duplicate, see `rules.markings_drop_no_complaint`.
pub proof fn no_deadline_during_a_defect(state: State, id: Text) {
  require holds_agree(state)
  claim if opened(state.complaints.row(id)) is some(complaint)
      and complaint.verdict is :blocking_defect
      and opened(state.deliveries.row(complaint.filing.delivery)) is some(delivery)
      and delivery.review.deadline() is some(deadline) {
    complaint.progress is :closed | :duplicate(_)
      or (complaint.progress is :fixed(at) and at + delivery.review.period < deadline)
  }
}

// However much extra work is asked for, a review is only ever paused for a blocking defect.
pub proof fn only_a_defect_pauses(state: State, delivery_id: Text, now: Time) {
  require holds_agree(state)
  claim if opened(state.deliveries.row(delivery_id)) is some(delivery)
      and delivery.status(now) is :paused {
    any id: Text {
      opened(state.complaints.row(id)) is some(complaint)
        and complaint.filing.delivery == delivery_id
        and complaint.verdict is :blocking_defect
        and complaint.progress_at(now, delivery.review.period) is :open | :fixed(_)
    }
  }
}

// Silence never releases a holdback over a blocking defect that the client can still reopen, or
// that nobody has fixed.
pub proof fn no_release_during_a_defect(state: State, id: Text, release: Moment, now: Time) {
  require holds_agree(state)
  claim if opened(state.complaints.row(id)) is some(complaint)
      and complaint.verdict is :blocking_defect
      and opened(state.deliveries.row(complaint.filing.delivery)) is some(delivery)
      and (delivery.release_at() == release or delivery.release_due(delivery, now) == release) {
    complaint.progress is :closed | :duplicate(_)
      or (complaint.progress is :fixed(at) and at + delivery.review.period <= release)
  }
}

// Whatever else the client files or disputes, only a blocking defect that nobody has fixed leaves a
// holdback with no time for its release.
pub proof fn only_a_defect_stops_a_release(state: State, delivery_id: Text) {
  require holds_agree(state)
  claim if opened(state.deliveries.row(delivery_id)) is some(delivery)
      and delivery.is_holding_back()
      and delivery.warranty_until() is not none
      and delivery.release_at() is none {
    any id: Text {
      opened(state.complaints.row(id)) is some(complaint)
        and complaint.filing.delivery == delivery_id
        and complaint.verdict is :blocking_defect
        and complaint.progress is :open
    }
  }
}

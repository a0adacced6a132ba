// Every write of a complaint goes through `save`, and every step on one through `record`.
import server/saved_state { Tx }
import ../access { Action, Viewer }
import ../complaint { Complaint, Event, Step }
import ../holds { holds_agree }
import ../orders
import ../review { Time }
import ../room
import ../rows { only_puts, opened }
import ../stamp { Stamp }
import ../state { State }
import ../terms { Terms }
import ../words { Prose }

// Saves a complaint along with what it does to the review clock and the holdback.
pub fn save(edit state: State, viewer: Viewer, id: Str, complaint: Complaint, now: Time) {
  proved require state.complaints.row(id) is none
    or state.complaints.row(id)?.owner == viewer.project_id()
  spec key = complaint.filing.delivery
  proved require (opened(state.complaints.row(id))?.filing.delivery else key) == key
  claim if holds_agree(old state) { holds_agree(state) }
  claim is_saved(old state, state, viewer, id, complaint, now)
  claim opened(state.deliveries.row(key)) is some(later)
    and later.review.holds.get(id) == complaint.hold()
  claim identical(state, State {
    ..old state,
    complaints: state.complaints,
    deliveries: state.deliveries,
  })

  spec before = state
  var delivery = viewer.read(state.deliveries.get(complaint.filing.delivery))
  room.note_complaint(edit delivery, complaint, viewer.find(state.complaints.get(id)))
  state.complaints.put(id, viewer.own(complaint))
  delivery.track(id, complaint.hold(), now)
  state.deliveries.put(complaint.filing.delivery, viewer.own(delivery))
  prove every other: Text {
    other == key
      or identical(opened(state.deliveries.row(other)), opened(before.deliveries.row(other)))
  }

  prove every other: Text {
    other == id
      or identical(opened(state.complaints.row(other)), opened(before.complaints.row(other)))
  }

  prove identical(opened(state.complaints.row(id)), some(complaint))
  prove opened(state.deliveries.row(key)) is some(later)
    and opened(before.deliveries.row(key)) is some(was)
    and every other: Text {
      other == id or later.review.holds.get(other) == was.review.holds.get(other)
    }

  prove opened(state.deliveries.row(key)) is some(later)
    and later.review.holds.get(id) == complaint.hold()
}

pub spec fn is_saved(
  before: State,
  after: State,
  viewer: Viewer,
  id: Str,
  complaint: Complaint,
  now: Time,
) -> Bool {
  key = complaint.filing.delivery
  only_puts(before.complaints, after.complaints, id, viewer.project_id())
    and identical(opened(after.complaints.row(id)), some(complaint))
    and only_puts(before.deliveries, after.deliveries, key, viewer.project_id())
    and opened(before.deliveries.row(key)) is some(earlier)
    and opened(after.deliveries.row(key)) is some(later)
    and later.carries_on(earlier, now)
}

// Takes a step on one of the viewer's complaints, and adds it to the history.
pub fn record(
  edit state: State,
  edit tx: Tx,
  viewer: Viewer,
  id: Str,
  step: Step,
  note: Prose,
) -> Complaint {
  // Whatever has been signed since, a step goes by the terms of the complaint's delivery.
  spec was = opened((old state).complaints.row(id))
  claim before Complaint.apply(_, _, _, terms, _) {
    identical(some(terms), delivered_terms(old state, was))
  }

  claim if succeeds and holds_agree(old state) { holds_agree(state) }

  // The rules' proofs for the routes go by these, which is far quicker than reading the body.
  claim tx.user_id == old tx.user_id and tx.now == old tx.now
  claim if succeeds {
    viewer.id == tx.user_id and viewer.is_allowed(action_for(step))
  }

  claim if succeeds {
    was is some(earlier)
      and delivered_terms(old state, was) is some(terms)
      and result.follows(earlier, step, viewer.side, terms, tx.now)
      and is_saved(old state, state, viewer, id, result, tx.now)
      and adds_event(old state, state, viewer, id, Event {
        step,
        note,
        stamp: Stamp { by: tx.user_id, at: tx.now },
      })
  }

  // This follows from the above. `orders.sign` needs it spelled out, but it slows the other routes.
  claim if succeeds and step is :order(_) {
    (every key: Text {
      opened(state.complaints.row(key))?.filing.filed
        == opened((old state).complaints.row(key))?.filing.filed
    })
      and (every key: (Text, Text) {
        identical(state.events.row(key), (old state).events.row(key))
          or opened(state.events.row(key))?.stamp == Stamp { by: tx.user_id, at: tx.now }
      })
  }

  claim identical(state, State {
    ..old state,
    complaints: state.complaints,
    deliveries: state.deliveries,
    events: state.events,
  })

  viewer.permit(tx, action_for(step))
  var complaint = viewer.read(state.complaints.get(id))
  order_id = viewer.read(state.deliveries.get(complaint.filing.delivery)).order
  complaint.apply(step, viewer.side, orders.terms_of(state, viewer, order_id), tx.now)
  save(edit state, viewer, id, complaint, tx.now)

  event = Event { step, note, stamp: Stamp { by: tx.user_id, at: tx.now } }
  state.events.insert((id, tx.new_id()), viewer.own(event))
  complaint
}

spec fn delivered_terms(state: State, complaint: Complaint?) -> Terms? {
  delivery = try opened(state.deliveries.row(try complaint?.filing.delivery))
  opened(state.orders.row(delivery.order))?.proposal.terms
}

spec fn adds_event(before: State, after: State, viewer: Viewer, id: Str, event: Event) -> Bool {
  after.events.count_under(id) > before.events.count_under(id) and any event_id: Text {
    before.events.row((id, event_id)) is none
      and only_puts(before.events, after.events, (id, event_id), viewer.project_id())
      and identical(opened(after.events.row((id, event_id))), some(event))
  }
}

fn action_for(step: Step) -> Action {
  match step {
    :fix => :fix
    :reopen(_) | :close => :complain
    :dispute => :dispute
    :rule(_) => :rule
    :order(_) => :sign
    :duplicate(_) => :mark_duplicate
  }
}

// The room that each delivery keeps for its client's report.
//
// Silence accepts a delivery, and releases its holdback. So a client whose blocking defect is
// refused for lack of room would be treated as if they had no complaint. To prevent that, a report
// that's *urgent* gets past the delivery's limit on complaints (in `add_complaint`), and past its
// sender's quota and a full server (in `State.rules`).
//
// But a full server only takes a change that adds next to nothing, and anyone can fill one. So the
// report has to free as much memory as it takes, which works like this:
// 1. Until a delivery is all billable, `set_aside` gives it blank keys in its table's `room` index.
//    Nothing reads them. An index isn't saved, so they use no disk, and come back at each start.
// 2. When an urgent report is saved, `note_complaint` sets the delivery's `has_used_room`. The
//    delivery then has no such keys, so the store frees them in that same change.
// 3. Once the delivery is due again, as after a fix, its keys come back for the next report.
//
// test/full.stet, test/room.stet and test/crowd.stet check all this on a real server.
import server/store
import ./complaint { Complaint }
import ./delivery { Delivery }
import ./rows { opened }
import ./state { State }

// Enough for the longest complaint, or for a shorter one and the reply that's kept for its retry.
pub const report_bytes = 8_000

// One more hold can double the size of a review's Map.
const hold_bytes = 64

// On a full server, an acceptance has to free more than it adds too. One with a holdback can't free
// the room for a report, which the warranty still needs, so it frees this.
const acceptance_bytes = 1_000

// Whether the client has just filed or reopened a blocking defect, on a delivery that showed a
// deadline or a release time. `earlier` is the complaint as it was, or none if it's new. A ruling
// can end a deadline too, but it isn't the client's report.
pub fn is_urgent(delivery: Delivery, complaint: Complaint, earlier: Complaint?) -> Bool {
  complaint.hold() == some(:open)
    and earlier?.progress != some(:open)
    and delivery.due() is not none
}

// Whether a change to the stored data has such a report.
pub fn has_urgent_report(before: State, after: State) -> Bool {
  not after.complaints.all_changes(before.complaints, (_, was, now) => {
    complaint = opened(now) else return true
    delivery = opened(before.deliveries.get(complaint.filing.delivery)) else return true
    not is_urgent(delivery, complaint, opened(was))
  })
}

// Call this before the delivery tracks a complaint that's being saved. If a ruling takes away its
// due time, the room stays set aside, or else a full server would take that ruling.
pub fn note_complaint(edit delivery: Delivery, complaint: Complaint, earlier: Complaint?) {
  if delivery.due() is not none {
    delivery.has_used_room = is_urgent(delivery, complaint, earlier)
  }
}

fn room_for_report(delivery: Delivery) -> Int {
  claim if delivery.review.deadline() is not none { result >= report_bytes }
  claim if delivery.release_at() is not none { result >= report_bytes }

  review = delivery.review
  if delivery.is_all_billable() or (delivery.has_used_room and delivery.due() is none) { return 0 }

  for_acceptance = if review.acceptance is none and delivery.holdback > 0 {
    acceptance_bytes
  } else {
    0
  }

  report_bytes + review.holds.size * hold_bytes + for_acceptance
}

// The room is in pieces, since a key can't be much longer. Each begins with what sets it apart,
// since the store may keep what neighboring keys begin with only once.
pub fn set_aside(edit index: store.Index<(Text, Int, Text)>, id: Text, delivery: Delivery) {
  room = room_for_report(delivery)
  for at in 0..room by report_bytes {
    index.add((id, at, " ".repeat(min(room - at, report_bytes))))
  }
}

// A review's clock and a holdback wait for the blocking defects that are open, and nothing else.
// src/holds.stet has the form of this rule that's proved.
part of rules

// A delivery's review has the same holds as its complaints.
pub fn holds_match(before: State, after: State) -> Bool {
  after.complaints.all_changes(before.complaints, (id, _, _) => is_tracked(after, id))
    and after.deliveries.all_changes(before.deliveries, (delivery_id, was, now) => {
      later = opened(now)?.review.holds else return false
      earlier = opened(was)?.review.holds else return later.is_empty()
      (earlier.keys() + later.keys()).all(id => {
        earlier.get(id) == later.get(id)
          or (opened(after.complaints.get(id))?.filing.delivery == delivery_id
            and is_tracked(after, id))
      })
    })
}

fn is_tracked(state: State, complaint_id: Str) -> Bool {
  complaint = opened(state.complaints.get(complaint_id)) else return false
  review = opened(state.deliveries.get(complaint.filing.delivery))?.review else return false
  review.holds.get(complaint_id) == complaint.hold()
}

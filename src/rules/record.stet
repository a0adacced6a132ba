// The record of who did what, and when, is true and stays.
part of rules

pub fn keep_record_rules(before: State, after: State, edit tx: Tx) {
  kept_sides_add_their_own = tx.keeps_rule(
    "only the agency delivers, and only the client complains",
    sides_add_their_own(before, after, tx),
  )
  proved require kept_sides_add_their_own

  kept_delivery_records_are_fixed = tx.keeps_rule(
    "a delivery keeps its note, and who made it and when",
    delivery_records_are_fixed(before, after),
  )
  proved require kept_delivery_records_are_fixed

  kept_new_rows_are_stamped =
    tx.keeps_rule("a new row says who made it and when", new_rows_are_stamped(before, after, tx))
  proved require kept_new_rows_are_stamped

  kept_history_is_kept = tx.keeps_rule(
    "every change to a complaint stays in its history",
    history_is_kept(before, after),
  )
  proved require kept_history_is_kept
}

fn sides_add_their_own(before: State, after: State, tx: Tx) -> Bool {
  after.deliveries.all_changes(before.deliveries, (_, was, now) => {
    was is not none or (now is some(stored) and is_on(before, stored.owner, :agency, tx.user_id))
  })
    and after.complaints.all_changes(before.complaints, (_, was, now) => {
      was is not none or (now is some(stored) and is_on(before, stored.owner, :client, tx.user_id))
    })
}

// The stamp is the evidence of when the review began.
fn delivery_records_are_fixed(before: State, after: State) -> Bool {
  after.deliveries.all_changes(before.deliveries, (_, was, now) => {
    earlier = opened(was) else return true
    opened(now) is some(later)
      and later.delivered == earlier.delivered
      and later.note == earlier.note
  })
}

fn new_rows_are_stamped(before: State, after: State, tx: Tx) -> Bool {
  after.orders.all_new_values(
    before.orders,
    row => open(row).proposal.drafted,
    stamp => is_own_stamp(stamp, tx),
  )
    and after.deliveries.all_new_values(
      before.deliveries,
      row => open(row).delivered,
      stamp => is_own_stamp(stamp, tx),
    )
    and after.complaints.all_new_values(
      before.complaints,
      row => open(row).filing.filed,
      stamp => is_own_stamp(stamp, tx),
    )
    and after.events.all_new_values(
      before.events,
      row => open(row).stamp,
      stamp => is_own_stamp(stamp, tx),
    )
}

fn history_is_kept(before: State, after: State) -> Bool {
  after.events.all_old_rows(before.events, _ => false)
    and after.complaints.all_changes(before.complaints, (id, was, _) => {
      was is none or after.events.count_under(id) > before.events.count_under(id)
    })
}

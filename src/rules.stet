// The rules that every change to the stored data follows, whichever route or job made it. If one is
// broken, nothing is saved.
import server/private_rows { Private }
import server/saved_state { Tx }
import ./delivery { Delivery }
import ./judging { judge }
import ./project { Side }
import ./state { State, quota_bytes }

pub fn guard(before: State, after: State, edit tx: Tx) {
  // A new table won't compile until it's listed here.
  State {
    projects: _,
    milestones: _,
    orders: _,
    deliveries: _,
    complaints: _,
    events: _,
    bytes_used,
  } = after

  guard_projects(before, after, edit tx)
  guard_orders(before, after, edit tx)
  guard_billing(before, after, edit tx)
  guard_reviews(before, after, edit tx)
  guard_verdicts(before, after, edit tx)
  guard_holds(before, after, edit tx)
  guard_history(before, after, edit tx)

  fits = bytes_used.all_new_values(before.bytes_used, used => used, used => used <= quota_bytes)
  tx.guard_rule("each account has a quota", fits, message: "Your account has used up its storage.")
}

fn open<T: Copy + Owned>(stored: Private<T>) -> T {
  stored.read(private_rows.read_as(stored.owner)) else panic("it has this owner")
}

fn opened<T: Copy + Owned>(stored: Private<T>?) -> T? { open(try stored) }

fn is_sponsor(state: State, project_id: Str, side: Side, user: Str) -> Bool {
  opened(state.projects.get(project_id)) is some(project) and project.sponsor(side) == user
}

fn guard_projects(before: State, after: State, edit tx: Tx) {
  by_sponsor = after.projects.all_changes(before.projects, (id, was, _) => {
    Side.all.any(side => is_sponsor(if was is none { after } else { before }, id, side, tx.user_id))
  })

  tx.guard_rule("only its sponsors change a project", by_sponsor)
}

fn guard_orders(before: State, after: State, edit tx: Tx) {
  is_fixed = after.orders.all_changes(before.orders, (_, was, now) => {
    old_order = opened(was) else return true
    not old_order.is_signed() and opened(now)?.proposal == old_order.proposal
  })

  tx.guard_rule("what an order says never changes, and nor does a signed one", is_fixed)

  by_sponsor = after.orders.all_changes(before.orders, (_, was, now) => {
    stored = now else return true
    Side.all.all(side => {
      signature = opened(now)?.signature(side)
      signature == opened(was)?.signature(side)
        or (signature?.by == tx.user_id and is_sponsor(before, stored.owner, side, tx.user_id))
    })
  })

  tx.guard_rule("only a side's sponsor signs for it", by_sponsor)

  is_agreed = after.milestones.all_changes(before.milestones, (id, was, now) => {
    (replaced, in_force) = (opened(was)?.in_force, opened(now)?.in_force)
    if in_force == replaced { return true }
    order_id = in_force else return false
    opened(after.orders.get(order_id)) is some(order)
      and order.is_signed()
      and order.proposal.milestone == id
      and order.proposal.amends == replaced
  })

  tx.guard_rule("terms are only replaced by an order that both sides signed", is_agreed)
}

fn guard_billing(before: State, after: State, edit tx: Tx) {
  is_pinned = after.deliveries.all_changes(before.deliveries, (_, was, now) => {
    delivery = opened(now) else return false
    if opened(was) is some(earlier) {
      return delivery == Delivery { ..earlier, review: delivery.review }
    }

    milestone = opened(after.milestones.get(delivery.milestone)) else return false
    milestone.in_force == delivery.order
      and opened(after.orders.get(delivery.order)) is some(order)
      and milestone.delivered_price == order.proposal.terms.price
      and delivery.review.deadline() == tx.now + order.proposal.terms.review_days * 24h
  })

  tx.guard_rule("a delivery keeps the terms that were in force when it was made", is_pinned)

  adds_up = after.deliveries.totals_match(
    before.deliveries,
    key: stored => open(stored).milestone,
    amount: stored => open(stored).amount.units,
    totals: after.milestones,
    totals_before: before.milestones,
    total: stored => open(stored).delivered_price.units,
  )

  tx.guard_rule("a milestone's deliveries add up to its delivered price", adds_up)

  is_extra = after.orders.all_changes(before.orders, (id, _, now) => {
    order = opened(now) else return false
    complaint_id = order.proposal.complaint else return true
    not order.is_signed()
      or (opened(after.complaints.get(complaint_id))?.progress == some(:ordered(id))
        and opened(before.complaints.get(complaint_id))?.progress is not some(:ordered(_)))
  })

  tx.guard_rule("a complaint is charged for only as extra work, and only once", is_extra)
}

fn guard_reviews(before: State, after: State, edit tx: Tx) {
  is_earned = after.deliveries.all_changes(before.deliveries, (_, was, now) => {
    stored = was else return true
    (earlier, later) = (open(stored).review, opened(now)?.review else return false)
    if earlier.acceptance is not none { return later == earlier }
    match later.acceptance {
      none =>
        later.period == earlier.period and later.counted_by(tx.now) == earlier.counted_by(tx.now)
      some(:by_silence(at)) => earlier.deadline() == at and at <= tx.now
      some(:by_sponsor(_)) => is_sponsor(before, stored.owner, :client, tx.user_id)
    }
  })

  tx.guard_rule(
    "only the client's sponsor or the full period accepts a delivery, for good",
    is_earned,
  )
}

fn guard_verdicts(before: State, after: State, edit tx: Tx) {
  is_judged = after.complaints.all_changes(before.complaints, (_, was, now) => {
    complaint = opened(now) else return false
    if opened(was) is some(earlier) {
      return complaint.filing == earlier.filing and complaint.proposed == earlier.proposed
    }

    delivery = opened(after.deliveries.get(complaint.filing.delivery)) else return false
    order = opened(after.orders.get(delivery.order)) else return false
    judgment = judge(order.proposal.terms, complaint.filing.report) catch _ { return false }
    complaint.proposed == judgment
  })

  tx.guard_rule("a complaint is judged against its delivery's terms", is_judged)

  by_sponsors = after.complaints.all_changes(before.complaints, (_, was, now) => {
    stored = now else return false
    (earlier, later) = (opened(was), open(stored))
    own_sides = Side.all.filter(side => is_sponsor(before, stored.owner, side, tx.user_id))
    rulings_are_own = Side.all.all(side => {
      later.ruling(side) is none
        or later.ruling(side) == earlier?.ruling(side)
        or own_sides.has(side)
    })

    rulings_are_own
      and (later.verdict == (earlier?.verdict else later.proposed.verdict)
        or own_sides.any(side => earlier?.ruling(side.other()) == later.verdict))
  })

  tx.guard_rule("only the two sponsors together overturn a verdict", by_sponsors)
}

// Until a delivery is accepted, its review has the same holds as its complaints.
fn guard_holds(before: State, after: State, edit tx: Tx) {
  complaints_hold =
    after.complaints.all_changes(before.complaints, (id, _, _) => is_tracked(after, id))

  holds_are_real = after.deliveries.all_changes(before.deliveries, (delivery_id, was, now) => {
    later = opened(now)?.review.holds else return false
    earlier = opened(was)?.review.holds else return later.is_empty()
    (earlier.keys() + later.keys()).all(id => {
      earlier.get(id) == later.get(id)
        or (opened(after.complaints.get(id))?.filing.delivery == delivery_id
          and is_tracked(after, id))
    })
  })

  tx.guard_rule(
    "the clock stops for open blocking defects, and for nothing else",
    complaints_hold and holds_are_real,
  )

  by_client = after.complaints.all_changes(before.complaints, (_, was, now) => {
    stored = now else return false
    open(stored).progress is not :closed
      or opened(was)?.progress == some(:closed)
      or opened(before.projects.get(stored.owner))?.side_of(tx.user_id) == some(:client)
  })

  tx.guard_rule("only the client closes a complaint", by_client)
}

fn is_tracked(state: State, complaint_id: Str) -> Bool {
  complaint = opened(state.complaints.get(complaint_id)) else return false
  review = opened(state.deliveries.get(complaint.filing.delivery))?.review else return false
  review.acceptance is not none or review.holds.get(complaint_id) == complaint.hold()
}

fn guard_history(before: State, after: State, edit tx: Tx) {
  is_recorded = after.complaints.all_changes(before.complaints, (id, was, _) => {
    was is none or after.events.count_under(id) > before.events.count_under(id)
  })

  is_kept = after.events.all_old_rows(before.events, _ => false)
  tx.guard_rule("every change to a complaint stays in its history", is_recorded and is_kept)
}

// What a delivery keeps, and when it's accepted and its holdback is released.
part of rules

pub fn keep_delivery_rules(before: State, after: State, edit tx: Tx) {
  kept_deliveries_are_pinned = tx.keeps_rule(
    "a delivery keeps the terms that were in force when it was made",
    deliveries_are_pinned(before, after, tx),
  )
  proved require kept_deliveries_are_pinned

  kept_warranties_are_pinned = tx.keeps_rule(
    "a delivery keeps the warranty and the holdback of its own order",
    warranties_are_pinned(before, after),
  )
  proved require kept_warranties_are_pinned

  kept_acceptance_is_earned = tx.keeps_rule(
    "only the client's sponsor or the full period accepts a delivery, for good",
    acceptance_is_earned(before, after, tx),
  )
  proved require kept_acceptance_is_earned

  kept_releases_are_earned = tx.keeps_rule(
    "a holdback is released when it's due or by the client's sponsor, for good",
    releases_are_earned(before, after, tx),
  )
  proved require kept_releases_are_earned
}

fn deliveries_are_pinned(before: State, after: State, tx: Tx) -> Bool {
  after.deliveries.all_changes(before.deliveries, (_, was, now) => {
    delivery = opened(now) else return false
    if opened(was) is some(earlier) {
      return (delivery.milestone, delivery.order, delivery.amount)
        == (earlier.milestone, earlier.order, earlier.amount)
    }

    milestone = opened(after.milestones.get(delivery.milestone)) else return false
    milestone.in_force == delivery.order
      and opened(after.orders.get(delivery.order)) is some(order)
      and milestone.delivered_price == order.proposal.terms.price
      and delivery.review.period == order.proposal.terms.review_days * 24h
      and delivery.review.deadline() == tx.now + delivery.review.period
  })
}

fn warranties_are_pinned(before: State, after: State) -> Bool {
  after.deliveries.all_changes(before.deliveries, (_, was, now) => {
    delivery = opened(now) else return false
    if opened(was) is some(earlier) {
      return delivery.warranty_days == earlier.warranty_days
        and delivery.holdback == earlier.holdback
    }

    terms = opened(after.orders.get(delivery.order))?.proposal.terms else return false
    delivery.warranty_days == terms.warranty_days
      and delivery.holdback.units == delivery.amount.units * terms.holdback_percent / 100
  })
}

fn acceptance_is_earned(before: State, after: State, tx: Tx) -> Bool {
  after.deliveries.all_changes(before.deliveries, (_, was, now) => {
    stored = was else return true
    (earlier, later) = (open(stored).review, opened(now)?.review else return false)
    if later.period != earlier.period { return false }
    if earlier.acceptance is not none { return later.acceptance == earlier.acceptance }
    match later.acceptance {
      none => later.counted_by(tx.now) == earlier.counted_by(tx.now)
      some(:by_silence(at)) => earlier.deadline() == at and at <= tx.now
      some(:by_sponsor(stamp)) =>
        is_own_stamp(stamp, tx) and is_sponsor(before, stored.owner, :client, tx.user_id)
    }
  })
}

fn releases_are_earned(before: State, after: State, tx: Tx) -> Bool {
  after.deliveries.all_changes(before.deliveries, (_, was, now) => {
    later = opened(now) else return false
    stored = was else return later.released is none
    earlier = open(stored)
    if earlier.released is not none { return later.released == earlier.released }
    if later.release_due(earlier, tx.now) is some(at) {
      return later.released == some(:by_silence(at))
    }

    match later.released {
      none => true
      some(:by_silence(_)) => false
      some(:by_sponsor(stamp)) => later.holdback > 0
        and later.review.acceptance is not none
        and is_own_stamp(stamp, tx)
        and is_sponsor(before, stored.owner, :client, tx.user_id)
    }
  })
}

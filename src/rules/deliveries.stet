// What a delivery keeps, and when it's accepted and its holdback is released.
part of rules

pub fn deliveries_are_pinned(before: State, after: State, tx: Tx) -> Bool {
  after.deliveries.all_changes(before.deliveries, (_, was, now) => {
    delivery = opened(now) else return false
    if opened(was) is some(earlier) {
      return (delivery.milestone, delivery.order, delivery.amount)
        == (earlier.milestone, earlier.order, earlier.amount)
    }

    milestone = opened(after.milestones.get(delivery.milestone)) else return false
    milestone.in_force == delivery.order
      and opened(after.orders.get(delivery.order)) is some(order)
      and milestone.delivered_price == order.proposal.terms.price
      and delivery.review.period == order.proposal.terms.review_days * 24h
      and delivery.review.deadline() == tx.now + delivery.review.period
  })
}

pub fn warranties_are_pinned(before: State, after: State) -> Bool {
  after.deliveries.all_changes(before.deliveries, (_, was, now) => {
    delivery = opened(now) else return false
    if opened(was) is some(earlier) {
      return delivery.warranty_days == earlier.warranty_days
        and delivery.holdback == earlier.holdback
    }

    terms = opened(after.orders.get(delivery.order))?.proposal.terms else return false
    delivery.warranty_days == terms.warranty_days
      and delivery.holdback.units == delivery.amount.units * terms.holdback_percent / 100
  })
}

pub fn acceptance_is_earned(before: State, after: State, tx: Tx) -> Bool {
  after.deliveries.all_changes(before.deliveries, (_, was, now) => {
    stored = was else return true
    (earlier, later) = (open(stored).review, opened(now)?.review else return false)
    if later.period != earlier.period { return false }
    if earlier.acceptance is not none { return later.acceptance == earlier.acceptance }
    match later.acceptance {
      none => later.counted_by(tx.now) == earlier.counted_by(tx.now)
      some(:by_silence(at)) => earlier.deadline() == at and at <= tx.now
      some(:by_sponsor(stamp)) =>
        is_own_stamp(stamp, tx) and is_sponsor(before, stored.owner, :client, tx.user_id)
    }
  })
}

pub fn releases_are_earned(before: State, after: State, tx: Tx) -> Bool {
  after.deliveries.all_changes(before.deliveries, (_, was, now) => {
    later = opened(now) else return false
    stored = was else return later.released is none
    earlier = open(stored)
    if earlier.released is not none { return later.released == earlier.released }
    if later.release_due(earlier, tx.now) is some(at) {
      return later.released == some(:by_silence(at))
    }

    match later.released {
      none => true
      some(:by_silence(_)) => false
      some(:by_sponsor(stamp)) => later.holdback > 0
        and later.review.acceptance is not none
        and is_own_stamp(stamp, tx)
        and is_sponsor(before, stored.owner, :client, tx.user_id)
    }
  })
}

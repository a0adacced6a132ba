// What's billed, and that nothing is billed twice.
part of rules

pub fn keep_billing_rules(before: State, after: State, edit tx: Tx) {
  kept_work_is_billed_once = tx.keeps_rule(
    "a delivery is billed for what no earlier one was",
    work_is_billed_once(before, after),
  )
  proved require kept_work_is_billed_once

  kept_lines_stand = tx.keeps_rule(
    "what's billable stays so, and is never more than its delivery's amount",
    lines_stand(before, after),
  )
  proved require kept_lines_stand

  tx.guard_rule(
    "a milestone's deliveries add up to its delivered price",
    amounts_add_up(before, after),
  )
}

// A milestone's delivered price moves only with a new delivery, and by its amount.
fn work_is_billed_once(before: State, after: State) -> Bool {
  after.deliveries.all_changes(before.deliveries, (id, was, now) => {
    if was is not none { return true }
    delivery = opened(now) else return true
    opened(before.milestones.get(delivery.milestone)) is some(earlier)
      and opened(after.milestones.get(delivery.milestone)) is some(later)
      and later.latest_delivery == id
      and later.delivered_price == earlier.delivered_price + delivery.amount
  })
    and after.milestones.all_changes(before.milestones, (id, was, now) => {
      (opened(now)?.delivered_price else 0) == (opened(was)?.delivered_price else 0)
        or (opened(now)?.latest_delivery is some(latest)
          and not before.deliveries.has(latest)
          and opened(after.deliveries.get(latest))?.milestone == id)
    })
}

fn lines_stand(before: State, after: State) -> Bool {
  after.deliveries.all_changes(before.deliveries, (_, was, now) => {
    later = opened(now) else return false
    (first, second) = (later.line(:acceptance)?.amount else 0, later.line(:holdback)?.amount else 0)
    first + second <= later.amount
      and Part.all.all(
        part => opened(was)?.line(part) is none or opened(was)?.line(part) == later.line(part)
      )
  })
}

fn amounts_add_up(before: State, after: State) -> Bool {
  after.deliveries.totals_match(
    before.deliveries,
    key: stored => open(stored).milestone,
    amount: stored => open(stored).amount.units,
    totals: after.milestones,
    totals_before: before.milestones,
    total: stored => open(stored).delivered_price.units,
  )
}

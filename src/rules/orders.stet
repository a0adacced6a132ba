// How terms are signed and come into force, and what an order may charge for.
part of rules

pub fn keep_order_rules(before: State, after: State, edit tx: Tx) {
  kept_sponsors_sign =
    tx.keeps_rule("only a side's sponsor signs for it", sponsors_sign(before, after, tx))
  proved require kept_sponsors_sign

  kept_terms_are_agreed = tx.keeps_rule(
    "terms are only replaced by an order that both sides signed",
    terms_are_agreed(before, after),
  )
  proved require kept_terms_are_agreed

  kept_orders_are_fixed = tx.keeps_rule(
    "what an order says never changes, and nor does a signed or declined one",
    orders_are_fixed(before, after),
  )
  proved require kept_orders_are_fixed

  kept_terms_follow_changes = tx.keeps_rule(
    "an order's terms are the earlier ones with its change applied",
    terms_follow_changes(before, after),
  )
  proved require kept_terms_follow_changes

  kept_sponsors_decline =
    tx.keeps_rule("only a sponsor declines an order", sponsors_decline(before, after, tx))
  proved require kept_sponsors_decline

  kept_only_extra_work_is_charged = tx.keeps_rule(
    "a complaint is charged for only as extra work, and only once",
    only_extra_work_is_charged(before, after),
  )
  proved require kept_only_extra_work_is_charged

  kept_ordered_work_is_signed = tx.keeps_rule(
    "a complaint is only ordered once both sides have signed for it",
    ordered_work_is_signed(before, after),
  )
  proved require kept_ordered_work_is_signed
}

fn sponsors_sign(before: State, after: State, tx: Tx) -> Bool {
  after.orders.all_changes(before.orders, (_, was, now) => {
    stored = now else return true
    Side.all.all(side => {
      signature = opened(now)?.signature(side)
      signature == opened(was)?.signature(side)
        or (is_own_stamp(signature, tx) and is_sponsor(before, stored.owner, side, tx.user_id))
    })
  })
}

fn terms_are_agreed(before: State, after: State) -> Bool {
  after.milestones.all_changes(before.milestones, (id, was, now) => {
    (replaced, in_force) = (opened(was)?.in_force, opened(now)?.in_force)
    if in_force == replaced { return true }
    order_id = in_force else return false
    opened(after.orders.get(order_id)) is some(order)
      and order.is_signed()
      and order.proposal.milestone == id
      and order.proposal.amends == replaced
  })
}

fn orders_are_fixed(before: State, after: State) -> Bool {
  after.orders.all_changes(before.orders, (_, was, now) => {
    earlier = opened(was) else return true
    later = opened(now) else return false
    not earlier.is_signed() and earlier.declined is none and later.proposal == earlier.proposal
  })
}

// A list of orders shows a sponsor only the change, so the whole terms can't say anything else.
fn terms_follow_changes(before: State, after: State) -> Bool {
  after.orders.all_changes(before.orders, (_, was, now) => {
    if was is not none { return true }
    proposal = opened(now)?.proposal else return true
    amended_id = proposal.amends else return proposal.terms.is_amendment(none, proposal.change)
    opened(before.orders.get(amended_id)) is some(amended)
      and proposal.terms.is_amendment(amended.proposal.terms, proposal.change)
  })
}

fn sponsors_decline(before: State, after: State, tx: Tx) -> Bool {
  after.orders.all_changes(before.orders, (_, was, now) => {
    stored = now else return true
    declined = open(stored).declined
    declined == opened(was)?.declined
      or (is_own_stamp(declined, tx)
        and Side.all.any(side => is_sponsor(before, stored.owner, side, tx.user_id)))
  })
}

fn only_extra_work_is_charged(before: State, after: State) -> Bool {
  after.orders.all_changes(before.orders, (id, _, now) => {
    order = opened(now) else return false
    complaint_id = order.proposal.complaint else return true
    not order.is_signed()
      or (opened(after.complaints.get(complaint_id))?.progress == some(:ordered(id))
        and opened(before.complaints.get(complaint_id))?.progress is not some(:ordered(_)))
  })
}

// An ordered complaint can't be disputed, so one side mustn't be able to make it one.
fn ordered_work_is_signed(before: State, after: State) -> Bool {
  after.complaints.all_changes(before.complaints, (id, _, now) => {
    some(:ordered(order_id)) = opened(now)?.progress else return true
    opened(after.orders.get(order_id)) is some(order)
      and order.is_signed()
      and order.proposal.complaint == id
  })
}

// The rules that every change to the stored data follows, whichever route or job made it.
// `State.rules` names each of them, and saves nothing if one is broken.
import server/private_rows { Private }
import server/saved_state { Tx }
import ./complaint { Complaint }
import ./delivery { Delivery, Part }
import ./judging { Report, is_breach, judge }
import ./project { Side }
import ./rows { open, opened }
import ./stamp { Stamp }
import ./state { State }
import ./terms { Terms }

fn is_sponsor(state: State, project_id: Str, side: Side, user: Str) -> Bool {
  opened(state.projects.get(project_id)) is some(project) and project.sponsor(side) == user
}

fn is_on(state: State, project_id: Str, side: Side, user: Str) -> Bool {
  opened(state.projects.get(project_id))?.side_of(user) == some(side)
}

fn is_own_stamp(stamp: Stamp?, tx: Tx) -> Bool { stamp == Stamp { by: tx.user_id, at: tx.now } }

pub fn projects_change_by_sponsors(before: State, after: State, tx: Tx) -> Bool {
  after.projects.all_changes(before.projects, (id, was, _) => {
    Side.all.any(side => is_sponsor(if was is none { after } else { before }, id, side, tx.user_id))
  })
}

// A sponsor who could name the other's could sign and rule for both sides.
pub fn sponsors_keep_to_their_side(before: State, after: State, tx: Tx) -> Bool {
  after.projects.all_changes(before.projects, (_, was, now) => {
    earlier = opened(was) else return true
    side = earlier.side_of(tx.user_id) else return false
    now?.owner == was?.owner and opened(now) is some(later) and later.changes_only(side, earlier)
  })
}

pub fn outsiders_change_nothing(before: State, after: State, tx: Tx) -> Bool {
  after.milestones.all_changes(before.milestones, (_, was, now) => is_insider(before, was, now, tx))
    and after.orders.all_changes(before.orders, (_, was, now) => is_insider(before, was, now, tx))
    and after.complaints.all_changes(
      before.complaints,
      (_, was, now) => is_insider(before, was, now, tx),
    )
    and after.events.all_changes(before.events, (_, was, now) => is_insider(before, was, now, tx))
    and after.deliveries.all_changes(before.deliveries, (_, was, now) => {
      is_insider(before, was, now, tx)
        or (was?.owner == now?.owner and ends_by_silence(opened(was), opened(now)))
    })
}

// A review ends, and a holdback is released, on time and with no caller.
fn ends_by_silence(was: Delivery?, now: Delivery?) -> Bool {
  (was?.review.acceptance is none and now?.review.acceptance is some(:by_silence(_)))
    or (was?.released is none and now?.released is some(:by_silence(_)))
}

// Whether the caller is on the row's project, and the row stays in it.
fn is_insider<T: Copy + Owned>(state: State, was: Private<T>?, now: Private<T>?, tx: Tx) -> Bool {
  project_id = was?.owner else now?.owner else return true
  (now is none or now?.owner == project_id)
    and opened(state.projects.get(project_id))?.side_of(tx.user_id) is not none
}

pub fn orders_are_fixed(before: State, after: State) -> Bool {
  after.orders.all_changes(before.orders, (_, was, now) => {
    earlier = opened(was) else return true
    later = opened(now) else return false
    not earlier.is_signed() and earlier.declined is none and later.proposal == earlier.proposal
  })
}

// A list of orders shows a sponsor only the change, so the whole terms can't say anything else.
pub fn terms_follow_changes(before: State, after: State) -> Bool {
  after.orders.all_changes(before.orders, (_, was, now) => {
    if was is not none { return true }
    proposal = opened(now)?.proposal else return true
    amended_id = proposal.amends else return proposal.terms.is_amendment(none, proposal.change)
    opened(before.orders.get(amended_id)) is some(amended)
      and proposal.terms.is_amendment(amended.proposal.terms, proposal.change)
  })
}

pub fn sponsors_sign(before: State, after: State, tx: Tx) -> Bool {
  after.orders.all_changes(before.orders, (_, was, now) => {
    stored = now else return true
    Side.all.all(side => {
      signature = opened(now)?.signature(side)
      signature == opened(was)?.signature(side)
        or (is_own_stamp(signature, tx) and is_sponsor(before, stored.owner, side, tx.user_id))
    })
  })
}

pub fn sponsors_decline(before: State, after: State, tx: Tx) -> Bool {
  after.orders.all_changes(before.orders, (_, was, now) => {
    stored = now else return true
    declined = open(stored).declined
    declined == opened(was)?.declined
      or (is_own_stamp(declined, tx)
        and Side.all.any(side => is_sponsor(before, stored.owner, side, tx.user_id)))
  })
}

pub fn sides_add_their_own(before: State, after: State, tx: Tx) -> Bool {
  after.deliveries.all_changes(before.deliveries, (_, was, now) => {
    was is not none or (now is some(stored) and is_on(before, stored.owner, :agency, tx.user_id))
  })
    and after.complaints.all_changes(before.complaints, (_, was, now) => {
      was is not none or (now is some(stored) and is_on(before, stored.owner, :client, tx.user_id))
    })
}

pub fn terms_are_agreed(before: State, after: State) -> Bool {
  after.milestones.all_changes(before.milestones, (id, was, now) => {
    (replaced, in_force) = (opened(was)?.in_force, opened(now)?.in_force)
    if in_force == replaced { return true }
    order_id = in_force else return false
    opened(after.orders.get(order_id)) is some(order)
      and order.is_signed()
      and order.proposal.milestone == id
      and order.proposal.amends == replaced
  })
}

pub fn deliveries_are_pinned(before: State, after: State, tx: Tx) -> Bool {
  after.deliveries.all_changes(before.deliveries, (_, was, now) => {
    delivery = opened(now) else return false
    if opened(was) is some(earlier) {
      return (delivery.milestone, delivery.order, delivery.amount)
        == (earlier.milestone, earlier.order, earlier.amount)
    }

    milestone = opened(after.milestones.get(delivery.milestone)) else return false
    milestone.in_force == delivery.order
      and opened(after.orders.get(delivery.order)) is some(order)
      and milestone.delivered_price == order.proposal.terms.price
      and delivery.review.period == order.proposal.terms.review_days * 24h
      and delivery.review.deadline() == tx.now + delivery.review.period
  })
}

pub fn warranties_are_pinned(before: State, after: State) -> Bool {
  after.deliveries.all_changes(before.deliveries, (_, was, now) => {
    delivery = opened(now) else return false
    if opened(was) is some(earlier) {
      return delivery.warranty_days == earlier.warranty_days
        and delivery.holdback == earlier.holdback
    }

    terms = opened(after.orders.get(delivery.order))?.proposal.terms else return false
    delivery.warranty_days == terms.warranty_days
      and delivery.holdback.units == delivery.amount.units * terms.holdback_percent / 100
  })
}

// The stamp is the evidence of when the review began.
pub fn delivery_records_are_fixed(before: State, after: State) -> Bool {
  after.deliveries.all_changes(before.deliveries, (_, was, now) => {
    earlier = opened(was) else return true
    opened(now) is some(later)
      and later.delivered == earlier.delivered
      and later.note == earlier.note
  })
}

pub fn new_rows_are_stamped(before: State, after: State, tx: Tx) -> Bool {
  after.orders.all_new_values(
    before.orders,
    row => open(row).proposal.drafted,
    stamp => is_own_stamp(stamp, tx),
  )
    and after.deliveries.all_new_values(
      before.deliveries,
      row => open(row).delivered,
      stamp => is_own_stamp(stamp, tx),
    )
    and after.complaints.all_new_values(
      before.complaints,
      row => open(row).filing.filed,
      stamp => is_own_stamp(stamp, tx),
    )
    and after.events.all_new_values(
      before.events,
      row => open(row).stamp,
      stamp => is_own_stamp(stamp, tx),
    )
}

// A milestone's delivered price moves only with a new delivery, and by its amount.
pub fn work_is_billed_once(before: State, after: State) -> Bool {
  after.deliveries.all_changes(before.deliveries, (id, was, now) => {
    if was is not none { return true }
    delivery = opened(now) else return true
    opened(before.milestones.get(delivery.milestone)) is some(earlier)
      and opened(after.milestones.get(delivery.milestone)) is some(later)
      and later.latest_delivery == id
      and later.delivered_price == earlier.delivered_price + delivery.amount
  })
    and after.milestones.all_changes(before.milestones, (id, was, now) => {
      (opened(now)?.delivered_price else 0) == (opened(was)?.delivered_price else 0)
        or (opened(now)?.latest_delivery is some(latest)
          and not before.deliveries.has(latest)
          and opened(after.deliveries.get(latest))?.milestone == id)
    })
}

pub fn lines_stand(before: State, after: State) -> Bool {
  after.deliveries.all_changes(before.deliveries, (_, was, now) => {
    later = opened(now) else return false
    (first, second) = (later.line(:acceptance)?.amount else 0, later.line(:holdback)?.amount else 0)
    first + second <= later.amount
      and Part.all.all(
        part => opened(was)?.line(part) is none or opened(was)?.line(part) == later.line(part)
      )
  })
}

pub fn amounts_add_up(before: State, after: State) -> Bool {
  after.deliveries.totals_match(
    before.deliveries,
    key: stored => open(stored).milestone,
    amount: stored => open(stored).amount.units,
    totals: after.milestones,
    totals_before: before.milestones,
    total: stored => open(stored).delivered_price.units,
  )
}

pub fn only_extra_work_is_charged(before: State, after: State) -> Bool {
  after.orders.all_changes(before.orders, (id, _, now) => {
    order = opened(now) else return false
    complaint_id = order.proposal.complaint else return true
    not order.is_signed()
      or (opened(after.complaints.get(complaint_id))?.progress == some(:ordered(id))
        and opened(before.complaints.get(complaint_id))?.progress is not some(:ordered(_)))
  })
}

// An ordered complaint can't be disputed, so one side mustn't be able to make it one.
pub fn ordered_work_is_signed(before: State, after: State) -> Bool {
  after.complaints.all_changes(before.complaints, (id, _, now) => {
    some(:ordered(order_id)) = opened(now)?.progress else return true
    opened(after.orders.get(order_id)) is some(order)
      and order.is_signed()
      and order.proposal.complaint == id
  })
}

pub fn acceptance_is_earned(before: State, after: State, tx: Tx) -> Bool {
  after.deliveries.all_changes(before.deliveries, (_, was, now) => {
    stored = was else return true
    (earlier, later) = (open(stored).review, opened(now)?.review else return false)
    if later.period != earlier.period { return false }
    if earlier.acceptance is not none { return later.acceptance == earlier.acceptance }
    match later.acceptance {
      none => later.counted_by(tx.now) == earlier.counted_by(tx.now)
      some(:by_silence(at)) => earlier.deadline() == at and at <= tx.now
      some(:by_sponsor(stamp)) =>
        is_own_stamp(stamp, tx) and is_sponsor(before, stored.owner, :client, tx.user_id)
    }
  })
}

pub fn releases_are_earned(before: State, after: State, tx: Tx) -> Bool {
  after.deliveries.all_changes(before.deliveries, (_, was, now) => {
    later = opened(now) else return false
    stored = was else return later.released is none
    earlier = open(stored)
    if earlier.released is not none { return later.released == earlier.released }
    if later.release_due(earlier, tx.now) is some(at) {
      return later.released == some(:by_silence(at))
    }

    match later.released {
      none => true
      some(:by_silence(_)) => false
      some(:by_sponsor(stamp)) => later.holdback > 0
        and later.review.acceptance is not none
        and is_own_stamp(stamp, tx)
        and is_sponsor(before, stored.owner, :client, tx.user_id)
    }
  })
}

pub fn complaints_are_judged(before: State, after: State) -> Bool {
  after.complaints.all_changes(before.complaints, (_, was, now) => {
    complaint = opened(now) else return false
    if opened(was) is some(earlier) {
      return complaint.filing == earlier.filing and complaint.proposed == earlier.proposed
    }

    terms = delivered_terms(after, complaint) else return false
    judgment = judge(terms, complaint.filing.report) catch _ { return false }
    complaint.proposed == judgment
  })
}

// The job that ends a review may not have run yet, so this goes by the clock.
pub fn complaints_come_in_time(before: State, after: State, tx: Tx) -> Bool {
  after.complaints.all_changes(before.complaints, (_, was, now) => {
    if was is not none { return true }
    filing = opened(now)?.filing else return true
    if filing.under_warranty {
      return opened(after.deliveries.get(filing.delivery))?.warranty_until() is some(end)
        and tx.now < end
    }

    review = opened(before.deliveries.get(filing.delivery))?.review else return false
    review.acceptance is none and review.counted_by(tx.now) < review.period
  })
}

pub fn warranty_defects_are_current(before: State, after: State) -> Bool {
  after.complaints.all_changes(before.complaints, (_, was, now) => {
    if was is not none { return true }
    complaint = opened(now) else return true
    if not complaint.filing.under_warranty or complaint.verdict is :extra_work { return true }
    opened(before.deliveries.get(complaint.filing.delivery)) is some(delivery)
      and opened(before.milestones.get(delivery.milestone))?.latest_delivery is some(latest_id)
      and opened(before.deliveries.get(latest_id)) is some(latest)
      and opened(before.orders.get(latest.order)) is some(order)
      and is_breach(order.proposal.terms, complaint.filing.report)
  })
}

pub fn sponsors_overturn(before: State, after: State, tx: Tx) -> Bool {
  after.complaints.all_changes(before.complaints, (_, was, now) => {
    stored = now else return false
    (earlier, later) = (opened(was), open(stored))
    own_sides = Side.all.filter(side => is_sponsor(before, stored.owner, side, tx.user_id))
    rulings_are_own = Side.all.all(side => {
      later.ruling(side) is none
        or later.ruling(side) == earlier?.ruling(side)
        or own_sides.has(side)
    })

    rulings_are_own
      and (later.verdict == (earlier?.verdict else later.proposed.verdict)
        or own_sides.any(side => earlier?.ruling(side.other()) == later.verdict))
  })
}

// By `sponsors_overturn`, it then takes a new ruling from the client to lower the verdict.
pub fn reopenings_leave_no_concession(before: State, after: State) -> Bool {
  after.complaints.all_changes(before.complaints, (_, was, now) => {
    (earlier, later) = (opened(was) else return true, opened(now) else return true)
    if earlier.progress is :open or later.progress is not :open { return true }
    not later.verdict.is_milder_than(earlier.verdict)
      and not (later.ruling(:client) is some(given) and given.is_milder_than(later.verdict))
  })
}

pub fn rulings_bind_repeats(before: State, after: State, tx: Tx) -> Bool {
  after.complaints.all_changes(before.complaints, (_, was, now) => {
    if was is not none { return true }
    stored = now else return true
    open(stored).verdict is :extra_work
      or before.complaints.count_by(it => it.lowered, open(stored).filing.topic()) == 0
      or is_sponsor(before, stored.owner, :client, tx.user_id)
  })
}

// A delivery's review has the same holds as its complaints.
pub fn holds_match(before: State, after: State) -> Bool {
  after.complaints.all_changes(before.complaints, (id, _, _) => is_tracked(after, id))
    and after.deliveries.all_changes(before.deliveries, (delivery_id, was, now) => {
      later = opened(now)?.review.holds else return false
      earlier = opened(was)?.review.holds else return later.is_empty()
      (earlier.keys() + later.keys()).all(id => {
        earlier.get(id) == later.get(id)
          or (opened(after.complaints.get(id))?.filing.delivery == delivery_id
            and is_tracked(after, id))
      })
    })
}

fn is_tracked(state: State, complaint_id: Str) -> Bool {
  complaint = opened(state.complaints.get(complaint_id)) else return false
  review = opened(state.deliveries.get(complaint.filing.delivery))?.review else return false
  review.holds.get(complaint_id) == complaint.hold()
}

pub fn clients_close(before: State, after: State, tx: Tx) -> Bool {
  after.complaints.all_changes(before.complaints, (_, was, now) => {
    stored = now else return false
    open(stored).progress is not :closed
      or opened(was)?.progress == some(:closed)
      or is_on(before, stored.owner, :client, tx.user_id)
  })
}

// An earlier time would close the defect, and restart the clock, without the client.
pub fn fixes_are_dated(before: State, after: State, tx: Tx) -> Bool {
  after.complaints.all_changes(before.complaints, (_, was, now) => {
    stored = now else return false
    :fixed(at) = open(stored).progress else return true
    opened(was)?.progress == some(:fixed(at))
      or (at == tx.now
        and opened(was)?.progress == some(:open)
        and is_on(before, stored.owner, :agency, tx.user_id))
  })
}

// `history_is_kept` says that there is an event, which has the result that was reported.
pub fn reopenings_are_judged(before: State, after: State, tx: Tx) -> Bool {
  after.events.all_changes(before.events, ((id, _), _, now) => {
    stored = before.complaints.get(id) else return true
    complaint = open(stored)
    if complaint.progress is :open or opened(after.complaints.get(id))?.progress != some(:open) {
      return true
    }

    some(:reopen(found)) = opened(now)?.step else return false
    terms = delivered_terms(before, complaint) else return false
    is_on(before, stored.owner, :client, tx.user_id)
      and complaint.progress is :fixed(at)
      and tx.now < at + terms.review_days * 24h
      and (not complaint.proposed.reason.is_breach
        or is_breach(terms, Report { ..complaint.filing.report, result: found }))
  })
}

fn delivered_terms(state: State, complaint: Complaint) -> Terms? {
  delivery = try opened(state.deliveries.get(complaint.filing.delivery))
  opened(state.orders.get(delivery.order))?.proposal.terms
}

pub fn history_is_kept(before: State, after: State) -> Bool {
  after.events.all_old_rows(before.events, _ => false)
    and after.complaints.all_changes(before.complaints, (id, was, _) => {
      was is none or after.events.count_under(id) > before.events.count_under(id)
    })
}

// With `only_extra_work_is_charged`, this also keeps a duplicate from being charged for.
pub fn duplicates_repeat_originals(before: State, after: State) -> Bool {
  after.complaints.all_changes(before.complaints, (id, was, now) => {
    if opened(was)?.progress is some(:duplicate(_)) { return false }
    later = opened(now) else return true
    :duplicate(original_id) = later.progress else return true
    opened(was) is some(earlier)
      and earlier.progress is :open
      and earlier.dispute is none
      and later.verdict == earlier.verdict
      and original_id != id
      and opened(before.complaints.get(original_id)) is some(original)
      and opened(after.complaints.get(original_id)) == original
      and original.progress is not :duplicate(_)
      and original.filing.topic() == earlier.filing.topic()
  })
}

// A duplicate has no hold, and is never fixed or ruled on. So unless the client gives a complaint
// up, its original has to be still waiting for that, with a verdict that's no milder.
pub fn markings_drop_no_defect(before: State, after: State, tx: Tx) -> Bool {
  after.complaints.all_changes(before.complaints, (_, _, now) => {
    stored = now else return true
    repeat = open(stored)
    :duplicate(original_id) = repeat.progress else return true
    if is_on(before, stored.owner, :client, tx.user_id) { return true }
    original = opened(before.complaints.get(original_id)) else return false
    original.progress is :open and match repeat.verdict {
      :extra_work => true
      :minor_defect => original.verdict is not :extra_work
      :blocking_defect => original.verdict is :blocking_defect
    }
  })
}

// The sponsors' ruling on an original ends its duplicates too, so it has to show them the worst.
pub fn markings_hide_no_result(before: State, after: State, tx: Tx) -> Bool {
  after.complaints.all_changes(before.complaints, (id, _, now) => {
    stored = now else return true
    repeat = open(stored)
    :duplicate(original_id) = repeat.progress else return true
    if repeat.verdict is :extra_work or is_on(before, stored.owner, :client, tx.user_id) {
      return true
    }

    shown = opened(before.complaints.get(original_id))?.filing.report else return false
    terms = delivered_terms(before, repeat) else return false
    shown.is_as_bad_as(repeat.filing.report.result, terms)
      and has_no_worse_reopening(before, id, shown, terms)
  })
}

fn has_no_worse_reopening(state: State, id: Str, shown: Report, terms: Terms) -> Bool {
  claim result == is_never_reopened_worse(state, id, shown, terms)

  state.events.all().under(id).keys().all(key => {
    some(:reopen(found)) = opened(state.events.get(key))?.step else return true
    shown.is_as_bad_as(found, terms)
  })
}

pub spec fn is_never_reopened_worse(state: State, id: Str, shown: Report, terms: Terms) -> Bool {
  opaque

  every event_id: Text {
    if opened(state.events.row((id, event_id)))?.step is some(:reopen(found)) {
      shown.is_as_bad_as(found, terms)
    }
  }
}

// How a complaint is filed, fixed, reopened and closed.
part of rules

pub fn keep_complaint_rules(before: State, after: State, edit tx: Tx) {
  kept_complaints_are_judged = tx.keeps_rule(
    "a complaint is judged against its delivery's terms",
    complaints_are_judged(before, after),
  )
  proved require kept_complaints_are_judged

  kept_complaints_come_in_time = tx.keeps_rule(
    "a complaint is filed before its review or its warranty ends",
    complaints_come_in_time(before, after, tx),
  )
  proved require kept_complaints_come_in_time

  kept_warranty_defects_are_current = tx.keeps_rule(
    "a new defect under warranty also breaks the terms of the latest delivery",
    warranty_defects_are_current(before, after),
  )
  proved require kept_warranty_defects_are_current

  kept_fixes_are_dated = tx.keeps_rule(
    "only the agency reports a fix, and its time is when it does",
    fixes_are_dated(before, after, tx),
  )
  proved require kept_fixes_are_dated

  kept_reopenings_are_judged = tx.keeps_rule(
    "only the client reopens a fix, in time and by its delivery's terms",
    reopenings_are_judged(before, after, tx),
  )
  proved require kept_reopenings_are_judged

  kept_clients_close =
    tx.keeps_rule("only the client closes a complaint", clients_close(before, after, tx))
  proved require kept_clients_close
}

fn complaints_are_judged(before: State, after: State) -> Bool {
  after.complaints.all_changes(before.complaints, (_, was, now) => {
    complaint = opened(now) else return false
    if opened(was) is some(earlier) {
      return complaint.filing == earlier.filing and complaint.proposed == earlier.proposed
    }

    terms = delivered_terms(after, complaint) else return false
    judgment = judge(terms, complaint.filing.report) catch _ { return false }
    complaint.proposed == judgment
  })
}

// The job that ends a review may not have run yet, so this goes by the clock.
fn complaints_come_in_time(before: State, after: State, tx: Tx) -> Bool {
  after.complaints.all_changes(before.complaints, (_, was, now) => {
    if was is not none { return true }
    filing = opened(now)?.filing else return true
    if filing.under_warranty {
      return opened(after.deliveries.get(filing.delivery))?.warranty_until() is some(end)
        and tx.now < end
    }

    review = opened(before.deliveries.get(filing.delivery))?.review else return false
    review.acceptance is none and review.counted_by(tx.now) < review.period
  })
}

fn warranty_defects_are_current(before: State, after: State) -> Bool {
  after.complaints.all_changes(before.complaints, (_, was, now) => {
    if was is not none { return true }
    complaint = opened(now) else return true
    if not complaint.filing.under_warranty or complaint.verdict is :extra_work { return true }
    opened(before.deliveries.get(complaint.filing.delivery)) is some(delivery)
      and opened(before.milestones.get(delivery.milestone))?.latest_delivery is some(latest_id)
      and opened(before.deliveries.get(latest_id)) is some(latest)
      and opened(before.orders.get(latest.order)) is some(order)
      and is_breach(order.proposal.terms, complaint.filing.report)
  })
}

// An earlier time would close the defect, and restart the clock, without the client.
fn fixes_are_dated(before: State, after: State, tx: Tx) -> Bool {
  after.complaints.all_changes(before.complaints, (_, was, now) => {
    stored = now else return false
    :fixed(at) = open(stored).progress else return true
    opened(was)?.progress == some(:fixed(at))
      or (at == tx.now
        and opened(was)?.progress == some(:open)
        and is_on(before, stored.owner, :agency, tx.user_id))
  })
}

// `history_is_kept` says that there is an event, which has the result that was reported.
fn reopenings_are_judged(before: State, after: State, tx: Tx) -> Bool {
  after.events.all_changes(before.events, ((id, _), _, now) => {
    stored = before.complaints.get(id) else return true
    complaint = open(stored)
    if complaint.progress is :open or opened(after.complaints.get(id))?.progress != some(:open) {
      return true
    }

    some(:reopen(found)) = opened(now)?.step else return false
    terms = delivered_terms(before, complaint) else return false
    is_on(before, stored.owner, :client, tx.user_id)
      and complaint.progress is :fixed(at)
      and tx.now < at + terms.review_days * 24h
      and (not complaint.proposed.reason.is_breach
        or is_breach(terms, Report { ..complaint.filing.report, result: found }))
  })
}

fn clients_close(before: State, after: State, tx: Tx) -> Bool {
  after.complaints.all_changes(before.complaints, (_, was, now) => {
    stored = now else return false
    open(stored).progress is not :closed
      or opened(was)?.progress == some(:closed)
      or is_on(before, stored.owner, :client, tx.user_id)
  })
}

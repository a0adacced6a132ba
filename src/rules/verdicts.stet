// Who can change a verdict, and what follows from lowering one.
part of rules

pub fn keep_verdict_rules(before: State, after: State, edit tx: Tx) {
  kept_sponsors_overturn = tx.keeps_rule(
    "only the two sponsors together overturn a verdict",
    sponsors_overturn(before, after, tx),
  )
  proved require kept_sponsors_overturn

  kept_rulings_bind_repeats = tx.keeps_rule(
    "only the client's sponsor makes a new defect of what the sponsors have lowered",
    rulings_bind_repeats(before, after, tx),
  )
  proved require kept_rulings_bind_repeats

  kept_reopenings_leave_no_concession = tx.keeps_rule(
    "a verdict isn't lowered by a ruling that the client gave before a reopening",
    reopenings_leave_no_concession(before, after),
  )
  proved require kept_reopenings_leave_no_concession
}

fn sponsors_overturn(before: State, after: State, tx: Tx) -> Bool {
  after.complaints.all_changes(before.complaints, (_, was, now) => {
    stored = now else return false
    (earlier, later) = (opened(was), open(stored))
    own_sides = Side.all.filter(side => is_sponsor(before, stored.owner, side, tx.user_id))
    rulings_are_own = Side.all.all(side => {
      later.ruling(side) is none
        or later.ruling(side) == earlier?.ruling(side)
        or own_sides.has(side)
    })

    rulings_are_own
      and (later.verdict == (earlier?.verdict else later.proposed.verdict)
        or own_sides.any(side => earlier?.ruling(side.other()) == later.verdict))
  })
}

fn rulings_bind_repeats(before: State, after: State, tx: Tx) -> Bool {
  after.complaints.all_changes(before.complaints, (_, was, now) => {
    if was is not none { return true }
    stored = now else return true
    open(stored).verdict is :extra_work
      or before.complaints.count_by(it => it.lowered, open(stored).filing.topic()) == 0
      or is_sponsor(before, stored.owner, :client, tx.user_id)
  })
}

// By `sponsors_overturn`, it then takes a new ruling from the client to lower the verdict.
fn reopenings_leave_no_concession(before: State, after: State) -> Bool {
  after.complaints.all_changes(before.complaints, (_, was, now) => {
    (earlier, later) = (opened(was) else return true, opened(now) else return true)
    if earlier.progress is :open or later.progress is not :open { return true }
    not later.verdict.is_milder_than(earlier.verdict)
      and not (later.ruling(:client) is some(given) and given.is_milder_than(later.verdict))
  })
}

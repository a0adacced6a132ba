// Who may change a project, and the rows that belong to it.
part of rules

pub fn keep_project_rules(before: State, after: State, edit tx: Tx) {
  kept_projects_change_by_sponsors = tx.keeps_rule(
    "only its sponsors change a project",
    projects_change_by_sponsors(before, after, tx),
  )
  proved require kept_projects_change_by_sponsors

  kept_sponsors_keep_to_their_side = tx.keeps_rule(
    "a sponsor changes only their own side's team",
    sponsors_keep_to_their_side(before, after, tx),
  )
  proved require kept_sponsors_keep_to_their_side

  kept_outsiders_change_nothing = tx.keeps_rule(
    "only someone on a project changes its rows",
    outsiders_change_nothing(before, after, tx),
  )
  proved require kept_outsiders_change_nothing
}

fn projects_change_by_sponsors(before: State, after: State, tx: Tx) -> Bool {
  after.projects.all_changes(before.projects, (id, was, _) => {
    Side.all.any(side => is_sponsor(if was is none { after } else { before }, id, side, tx.user_id))
  })
}

// A sponsor who could name the other's could sign and rule for both sides.
fn sponsors_keep_to_their_side(before: State, after: State, tx: Tx) -> Bool {
  after.projects.all_changes(before.projects, (_, was, now) => {
    earlier = opened(was) else return true
    side = earlier.side_of(tx.user_id) else return false
    now?.owner == was?.owner and opened(now) is some(later) and later.changes_only(side, earlier)
  })
}

fn outsiders_change_nothing(before: State, after: State, tx: Tx) -> Bool {
  after.milestones.all_changes(before.milestones, (_, was, now) => is_insider(before, was, now, tx))
    and after.orders.all_changes(before.orders, (_, was, now) => is_insider(before, was, now, tx))
    and after.complaints.all_changes(
      before.complaints,
      (_, was, now) => is_insider(before, was, now, tx),
    )
    and after.events.all_changes(before.events, (_, was, now) => is_insider(before, was, now, tx))
    and after.deliveries.all_changes(before.deliveries, (_, was, now) => {
      is_insider(before, was, now, tx)
        or (was?.owner == now?.owner and ends_by_silence(opened(was), opened(now)))
    })
}

// A review ends, and a holdback is released, on time and with no caller.
fn ends_by_silence(was: Delivery?, now: Delivery?) -> Bool {
  (was?.review.acceptance is none and now?.review.acceptance is some(:by_silence(_)))
    or (was?.released is none and now?.released is some(:by_silence(_)))
}

// Whether the caller is on the row's project, and the row stays in it.
fn is_insider<T: Copy + Owned>(state: State, was: Private<T>?, now: Private<T>?, tx: Tx) -> Bool {
  project_id = was?.owner else now?.owner else return true
  (now is none or now?.owner == project_id)
    and opened(state.projects.get(project_id))?.side_of(tx.user_id) is not none
}

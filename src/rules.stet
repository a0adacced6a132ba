// The rules that every change to the stored data follows, whichever route or job made it. If one is
// broken, nothing is saved.
import server/private_rows { Private }
import server/saved_state { Tx }
import ./project { Side }
import ./state { State }

pub fn guard(before: State, after: State, edit tx: Tx) {
  // A new table won't compile until it's listed here.
  State { projects: _, milestones: _, orders: _ } = after

  guard_projects(before, after, edit tx)
  guard_orders(before, after, edit tx)
}

fn opened<T: Copy + Owned>(stored: Private<T>?) -> T? {
  row = try stored
  row.read(private_rows.read_as(row.owner))
}

fn is_sponsor(state: State, project_id: Str, side: Side, user: Str) -> Bool {
  opened(state.projects.get(project_id)) is some(project) and project.sponsor(side) == user
}

fn guard_projects(before: State, after: State, edit tx: Tx) {
  by_sponsor = after.projects.all_changes(before.projects, (id, was, _) => {
    Side.all.any(side => is_sponsor(if was is none { after } else { before }, id, side, tx.user_id))
  })

  tx.guard_rule("only its sponsors change a project", by_sponsor)
}

fn guard_orders(before: State, after: State, edit tx: Tx) {
  is_fixed = after.orders.all_changes(before.orders, (_, was, now) => {
    old_order = opened(was) else return true
    not old_order.is_signed() and opened(now)?.proposal == old_order.proposal
  })

  tx.guard_rule("what an order says never changes, and nor does a signed one", is_fixed)

  by_sponsor = after.orders.all_changes(before.orders, (_, was, now) => {
    stored = now else return true
    Side.all.all(side => {
      signature = opened(now)?.signature(side)
      signature == opened(was)?.signature(side)
        or (signature?.by == tx.user_id and is_sponsor(before, stored.owner, side, tx.user_id))
    })
  })

  tx.guard_rule("only a side's sponsor signs for it", by_sponsor)

  is_agreed = after.milestones.all_changes(before.milestones, (id, was, now) => {
    (replaced, in_force) = (opened(was)?.in_force, opened(now)?.in_force)
    if in_force == replaced { return true }
    order_id = in_force else return false
    opened(after.orders.get(order_id)) is some(order)
      and order.is_signed()
      and order.proposal.milestone == id
      and order.proposal.amends == replaced
  })

  tx.guard_rule("terms are only replaced by an order that both sides signed", is_agreed)
}

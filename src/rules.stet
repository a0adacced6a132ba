// The rules that every change to the stored data follows, whichever route or job made it. Each part
// has one subject, and `State.rules` goes through them in this order. A change that breaks a rule
// isn't saved, and the log names the first that it breaks, which is what src/rules.tests looks at.
//
// A `keeps_rule` is checked on every write, and also proved for every route and job. A `guard_rule`
// is only checked.
import server/private_rows { Private }
import server/saved_state { Tx }
import ./complaint { Complaint }
import ./delivery { Delivery, Part }
import ./judging { Report, is_breach, judge }
import ./project { Side }
import ./rows { open, opened }
import ./stamp { Stamp }
import ./state { State }
import ./terms { Terms }

part rules/deliveries
part rules/billing
part rules/record
part rules/projects
part rules/orders
part rules/complaints
part rules/verdicts
part rules/duplicates
part rules/clock

fn is_sponsor(state: State, project_id: Str, side: Side, user: Str) -> Bool {
  opened(state.projects.get(project_id)) is some(project) and project.sponsor(side) == user
}

fn is_on(state: State, project_id: Str, side: Side, user: Str) -> Bool {
  opened(state.projects.get(project_id))?.side_of(user) == some(side)
}

fn is_own_stamp(stamp: Stamp?, tx: Tx) -> Bool { stamp == Stamp { by: tx.user_id, at: tx.now } }

fn delivered_terms(state: State, complaint: Complaint) -> Terms? {
  delivery = try opened(state.deliveries.get(complaint.filing.delivery))
  opened(state.orders.get(delivery.order))?.proposal.terms
}

// What replies show of a complaint and its history.
import json { Json }
import ../access { Byline, Viewer }
import ../complaint { Complaint, Event, Step }
import ../judging { Reason, Report, Verdict }
import ../project { Side }
import ../state { State }

// `order` has the terms that the complaint was judged against.
pub data ProposalView { verdict: Verdict, reason: Reason, explanation: Text, order: Text }

pub type Status = open | fixed | closed | ordered | duplicate

pub data DisputeView { agency_ruling: Verdict?, client_ruling: Verdict? }
pub DisputeView is Json { writes_null = true }

pub data ComplaintView {
  id: Text,
  delivery: Text,
  note: Text,
  report: Report,
  filed: Byline,
  under_warranty: Bool,
  proposed: ProposalView,
  covered_by: Text?,
  verdict: Verdict,
  payer: Side,
  status: Status,
  reopen_by: Moment?,
  dispute: DisputeView?,
  change_order: Text?,
  duplicate_of: Text?,
}

pub ComplaintView is Json { writes_null = true }

pub fn view(
  state: State,
  viewer: Viewer,
  id: Str,
  complaint: Complaint,
  now: Moment,
) -> ComplaintView {
  delivery = viewer.read(state.deliveries.get(complaint.filing.delivery))
  progress = complaint.progress_at(now, delivery.review.period)
  status: Status = match progress {
    :open => :open
    :fixed(_) => :fixed
    :closed => :closed
    :ordered(_) => :ordered
    :duplicate(_) => :duplicate
  }

  ComplaintView {
    id,
    delivery: complaint.filing.delivery,
    note: complaint.filing.note,
    report: complaint.filing.report,
    filed: viewer.named(complaint.filing.filed),
    under_warranty: complaint.filing.under_warranty,
    proposed: ProposalView {
      verdict: complaint.proposed.verdict,
      reason: complaint.proposed.reason,
      explanation: complaint.proposed.reason.sentence,
      order: delivery.order,
    },
    covered_by: complaint.filing.covered_by,
    verdict: complaint.verdict,
    payer: complaint.verdict.payer,
    status,
    reopen_by: if progress is :fixed(at) { at + delivery.review.period } else { none },
    change_order: if progress is :ordered(order_id) { order_id } else { none },
    duplicate_of: if progress is :duplicate(original_id) { original_id } else { none },
    dispute: complaint.dispute.map(rulings => DisputeView {
      agency_ruling: rulings.agency,
      client_ruling: rulings.client,
    }),
  }
}

pub data EventView is Json { step: Step, note: Text, taken: Byline }

pub fn event_view(viewer: Viewer, event: Event) -> EventView {
  EventView { step: event.step, note: event.note, taken: viewer.named(event.stamp) }
}

// The routes for complaints.
import error
import json { Json }
import server/http { Created, Reply, Request, Response, SignedIn }
import server/verbs { Verbs }
import ./access { Byline, Viewer }
import ./complaint { Complaint, Filing }
import ./judging { Observed, Reason, Report, Verdict }
import ./order { Stamp }
import ./orders
import ./paging { Page, Wanted }
import ./project { Side }
import ./review { Time }
import ./state { State, database }
import ./terms { Key }
import ./words { Prose, Title }

pub fn add_routes(edit router: http.Router<Text>) {
  router.write("POST /deliveries/:id/complaints", file)
  router.read("GET /deliveries/:id/complaints", list)
  router.read("GET /complaints/:id", show)
}

const max_per_delivery = 2_000

// `order` has the terms that the complaint was judged against.
data ProposalView { verdict: Verdict, reason: Reason, explanation: Text, order: Text }

data ComplaintView {
  id: Text,
  delivery: Text,
  note: Text,
  report: Report,
  filed: Byline,
  proposed: ProposalView,
  verdict: Verdict,
  payer: Side,
}

ComplaintView is Json { writes_null = true }

fn view(state: State, viewer: Viewer, id: Str, complaint: Complaint) -> ComplaintView {
  delivery = viewer.read(state.deliveries.get(complaint.filing.delivery))
  ComplaintView {
    id,
    delivery: complaint.filing.delivery,
    note: complaint.filing.note,
    report: complaint.filing.report,
    filed: viewer.named(complaint.filing.filed),
    proposed: ProposalView {
      verdict: complaint.proposed.verdict,
      reason: complaint.proposed.reason,
      explanation: complaint.proposed.reason.sentence,
      order: delivery.order,
    },
    verdict: complaint.verdict,
    payer: complaint.verdict.payer,
  }
}

// Saves a complaint along with what it does to the review clock.
fn save(edit state: State, viewer: Viewer, id: Str, complaint: Complaint, now: Time) {
  var delivery = viewer.read(state.deliveries.get(complaint.filing.delivery))
  delivery.review.track(id, complaint.hold(), now)
  state.deliveries.put(complaint.filing.delivery, viewer.own(delivery))
  state.complaints.put(id, viewer.own(complaint))
}

data NewComplaint is Json { note: Prose, requirement: Key?, device: Title?, result: Observed }

fn file(caller: SignedIn<Text>, request: Request, id: Str, new: NewComplaint) -> Response {
  database.write(request, caller, (state, tx) => {
    var (viewer, delivery) = access.open(state, caller, state.deliveries.get(id))
    viewer.permit(:complain)
    delivery.review.advance(tx.now)
    delivery.review.require_running()
    if state.complaints.count_by(it => it.delivery, id) >= max_per_delivery {
      fail error.conflict("This delivery has as many complaints as it may.", code: "quota")
    }

    filing = Filing {
      delivery: id,
      note: new.note,
      report: Report { requirement: new.requirement, device: new.device, result: new.result },
      filed: Stamp { by: tx.user_id, at: tx.now },
    }

    complaint = Complaint(filing, orders.terms_of(state, viewer, delivery.order))
    complaint_id = tx.new_id()
    save(edit state, viewer, complaint_id, complaint, tx.now)
    Created(view(state, viewer, complaint_id, complaint)).respond()
  })
}

fn list(caller: SignedIn<Text>, request: Request, id: Str, wanted: Wanted) -> Page<ComplaintView> {
  database.read(request, state => {
    (viewer, _) = access.open(state, caller, state.deliveries.get(id))
    rows = state.complaints.all_with_key(it => it.delivery, id)
    paging.reply(rows.page(wanted.from, wanted.limit, (key, row) => {
      view(state, viewer, key, viewer.read(row))
    }))
  })
}

fn show(caller: SignedIn<Text>, request: Request, id: Str) -> ComplaintView {
  database.read(request, state => {
    (viewer, complaint) = access.open(state, caller, state.complaints.get(id))
    view(state, viewer, id, complaint)
  })
}

// The routes for complaints. The work behind them is in src/complaints/.
import error
import json { Json }
import server/http { Created, Reply, Request, Response, SignedIn }
import server/verbs { Verbs }
import ./access { Viewer }
import ./complaint { Complaint, Step }
import ./complaints/filing { add_complaint }
import ./complaints/marking { require_duplicate }
import ./complaints/saving { record }
import ./complaints/views { ComplaintView, EventView, event_view, view }
import ./judging { Observed, Report, Verdict }
import ./paging { Page, Wanted }
import ./state { State, database }
import ./terms { Key }
import ./words { Prose, Title }

pub fn add_routes(edit router: http.Router<Text>) {
  router.write("POST /deliveries/:id/complaints", file)
  router.read("GET /deliveries/:id/complaints", list)
  router.read("GET /complaints/:id", show)
  router.read("GET /complaints/:id/history", list_history)
  router.write("POST /complaints/:id/fix", fix)
  router.write("POST /complaints/:id/reopen", reopen)
  router.write("POST /complaints/:id/close", close)
  router.write("POST /complaints/:id/dispute", dispute)
  router.write("POST /complaints/:id/rule", rule)
  router.write("POST /complaints/:id/duplicate", mark_duplicate)
  router.read("GET /projects/:id/disputes", list_disputes)
}

// Finds a complaint that a request's body names.
pub fn named(state: State, viewer: Viewer, id: Str) -> Complaint {
  viewer.find(state.complaints.get(id))
    else fail error.bad_request("This project has no such complaint.", code: "unknown_complaint")
}

data NewComplaint is Json { note: Prose, requirement: Key?, device: Title?, result: Observed }

fn file(caller: SignedIn<Text>, request: Request, id: Str, new: NewComplaint) -> Response {
  database.write(request, caller, (state, tx) => {
    (viewer, _) = access.open(state, caller, state.deliveries.get(id))
    viewer.permit(tx, :complain)
    report = Report { requirement: new.requirement, device: new.device, result: new.result }
    (complaint_id, complaint) = add_complaint(edit state, edit tx, viewer, id, report, new.note)
    Created(view(state, viewer, complaint_id, complaint, tx.now)).respond()
  })
}

fn take_step(
  caller: SignedIn<Text>,
  request: Request,
  id: Str,
  step: Step,
  note: Prose,
) -> Response {
  // These steps depend on another row, so only `orders.sign` and `mark_duplicate` take them.
  proved require step is not :order(_) | :duplicate(_)

  database.write(request, caller, (state, tx) => {
    (viewer, _) = access.open(state, caller, state.complaints.get(id))
    complaint = record(edit state, edit tx, viewer, id, step, note)
    http.json_of(200, view(state, viewer, id, complaint, tx.now))
  })
}

data Noted is Json { note: Prose }
data Retest is Json { note: Prose, result: Observed }
data Ruling is Json { note: Prose, verdict: Verdict }
data Marking is Json { note: Prose, of: Text }

fn fix(caller: SignedIn<Text>, request: Request, id: Str, body: Noted) -> Response {
  take_step(caller, request, id, :fix, body.note)
}

fn reopen(caller: SignedIn<Text>, request: Request, id: Str, body: Retest) -> Response {
  take_step(caller, request, id, :reopen(body.result), body.note)
}

fn close(caller: SignedIn<Text>, request: Request, id: Str, body: Noted) -> Response {
  take_step(caller, request, id, :close, body.note)
}

fn dispute(caller: SignedIn<Text>, request: Request, id: Str, body: Noted) -> Response {
  take_step(caller, request, id, :dispute, body.note)
}

fn rule(caller: SignedIn<Text>, request: Request, id: Str, body: Ruling) -> Response {
  take_step(caller, request, id, :rule(body.verdict), body.note)
}

fn mark_duplicate(caller: SignedIn<Text>, request: Request, id: Str, body: Marking) -> Response {
  database.write(request, caller, (state, tx) => {
    (viewer, _) = access.open(state, caller, state.complaints.get(id))
    require_duplicate(state, viewer, id, body.of)
    complaint = record(edit state, edit tx, viewer, id, :duplicate(body.of), body.note)
    http.json_of(200, view(state, viewer, id, complaint, tx.now))
  })
}

fn list(caller: SignedIn<Text>, request: Request, id: Str, wanted: Wanted) -> Page<ComplaintView> {
  now = Clock.now()
  database.read(request, state => {
    (viewer, _) = access.open(state, caller, state.deliveries.get(id))
    rows = state.complaints.all_with_key(it => it.delivery, id)
    paging.reply(rows.page(wanted.from, wanted.limit, (key, row) => {
      view(state, viewer, key, viewer.read(row), now)
    }))
  })
}

// What's waiting for the sponsors.
fn list_disputes(
  caller: SignedIn<Text>,
  request: Request,
  id: Str,
  wanted: Wanted,
) -> Page<ComplaintView> {
  now = Clock.now()
  database.read(request, state => {
    viewer = access.viewer_for(state, caller, id)
    rows = state.complaints.all_with_key(it => it.disputed, id)
    paging.reply(rows.page(wanted.from, wanted.limit, (key, row) => {
      view(state, viewer, key, viewer.read(row), now)
    }))
  })
}

fn show(caller: SignedIn<Text>, request: Request, id: Str) -> ComplaintView {
  now = Clock.now()
  database.read(request, state => {
    (viewer, complaint) = access.open(state, caller, state.complaints.get(id))
    view(state, viewer, id, complaint, now)
  })
}

fn list_history(
  caller: SignedIn<Text>,
  request: Request,
  id: Str,
  wanted: Wanted,
) -> Page<EventView> {
  database.read(request, state => {
    (viewer, _) = access.open(state, caller, state.complaints.get(id))
    paging.reply(state.events.all()
      .under(id)
      .page(wanted.from, wanted.limit, (_, row) => { event_view(viewer, viewer.read(row)) }))
  })
}

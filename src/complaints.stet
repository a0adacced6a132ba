// The routes for complaints.
import error
import json { Json }
import server/http { Created, Reply, Request, Response, SignedIn }
import server/saved_state { Tx }
import server/verbs { Verbs }
import ./access { Action, Byline, Viewer }
import ./complaint { Complaint, Event, Filing, Step, Topic, topic_of }
import ./delivery { Delivery }
import ./holds { holds_agree }
import ./judging { Observed, Reason, Report, Verdict, is_breach, judge }
import ./orders
import ./paging { Page, Wanted }
import ./project { Side }
import ./review { Time }
import ./rows { only_puts, opened }
import ./rules
import ./stamp { Stamp }
import ./state { State, database }
import ./terms { Key, Terms }
import ./words { Prose, Title }

pub fn add_routes(edit router: http.Router<Text>) {
  router.write("POST /deliveries/:id/complaints", file)
  router.read("GET /deliveries/:id/complaints", list)
  router.read("GET /complaints/:id", show)
  router.read("GET /complaints/:id/history", list_history)
  router.write("POST /complaints/:id/fix", fix)
  router.write("POST /complaints/:id/reopen", reopen)
  router.write("POST /complaints/:id/close", close)
  router.write("POST /complaints/:id/dispute", dispute)
  router.write("POST /complaints/:id/rule", rule)
  router.write("POST /complaints/:id/duplicate", mark_duplicate)
  router.read("GET /projects/:id/disputes", list_disputes)
}

// Past this, a delivery only takes a complaint that ends its deadline or stops its release.
const max_per_delivery = 2_000

// `order` has the terms that the complaint was judged against.
data ProposalView { verdict: Verdict, reason: Reason, explanation: Text, order: Text }

type Status = open | fixed | closed | ordered | duplicate

data DisputeView { agency_ruling: Verdict?, client_ruling: Verdict? }
DisputeView is Json { writes_null = true }

data ComplaintView {
  id: Text,
  delivery: Text,
  note: Text,
  report: Report,
  filed: Byline,
  under_warranty: Bool,
  proposed: ProposalView,
  covered_by: Text?,
  verdict: Verdict,
  payer: Side,
  status: Status,
  reopen_by: Moment?,
  dispute: DisputeView?,
  change_order: Text?,
  duplicate_of: Text?,
}

ComplaintView is Json { writes_null = true }

fn view(state: State, viewer: Viewer, id: Str, complaint: Complaint, now: Moment) -> ComplaintView {
  delivery = viewer.read(state.deliveries.get(complaint.filing.delivery))
  progress = complaint.progress_at(now, delivery.review.period)
  status: Status = match progress {
    :open => :open
    :fixed(_) => :fixed
    :closed => :closed
    :ordered(_) => :ordered
    :duplicate(_) => :duplicate
  }

  ComplaintView {
    id,
    delivery: complaint.filing.delivery,
    note: complaint.filing.note,
    report: complaint.filing.report,
    filed: viewer.named(complaint.filing.filed),
    under_warranty: complaint.filing.under_warranty,
    proposed: ProposalView {
      verdict: complaint.proposed.verdict,
      reason: complaint.proposed.reason,
      explanation: complaint.proposed.reason.sentence,
      order: delivery.order,
    },
    covered_by: complaint.filing.covered_by,
    verdict: complaint.verdict,
    payer: complaint.verdict.payer,
    status,
    reopen_by: if progress is :fixed(at) { at + delivery.review.period } else { none },
    change_order: if progress is :ordered(order_id) { order_id } else { none },
    duplicate_of: if progress is :duplicate(original_id) { original_id } else { none },
    dispute: complaint.dispute.map(rulings => DisputeView {
      agency_ruling: rulings.agency,
      client_ruling: rulings.client,
    }),
  }
}

// Saves a complaint along with what it does to the review clock and the holdback.
fn save(edit state: State, viewer: Viewer, id: Str, complaint: Complaint, now: Time) {
  proved require state.complaints.row(id) is none
    or state.complaints.row(id)?.owner == viewer.project_id()
  spec key = complaint.filing.delivery
  proved require (opened(state.complaints.row(id))?.filing.delivery else key) == key
  claim if holds_agree(old state) { holds_agree(state) }
  claim is_saved(old state, state, viewer, id, complaint, now)
  claim opened(state.deliveries.row(key)) is some(later)
    and later.review.holds.get(id) == complaint.hold()
  claim identical(state, State {
    ..old state,
    complaints: state.complaints,
    deliveries: state.deliveries,
  })

  spec before = state
  var delivery = viewer.read(state.deliveries.get(complaint.filing.delivery))
  if delivery.due() is not none {
    delivery.has_used_room = complaint.is_newly_blocking(viewer.find(state.complaints.get(id)))
  }

  state.complaints.put(id, viewer.own(complaint))
  delivery.track(id, complaint.hold(), now)
  state.deliveries.put(complaint.filing.delivery, viewer.own(delivery))
  prove every other: Text {
    other == key
      or identical(opened(state.deliveries.row(other)), opened(before.deliveries.row(other)))
  }

  prove every other: Text {
    other == id
      or identical(opened(state.complaints.row(other)), opened(before.complaints.row(other)))
  }

  prove identical(opened(state.complaints.row(id)), some(complaint))
  prove opened(state.deliveries.row(key)) is some(later)
    and opened(before.deliveries.row(key)) is some(was)
    and every other: Text {
      other == id or later.review.holds.get(other) == was.review.holds.get(other)
    }

  prove opened(state.deliveries.row(key)) is some(later)
    and later.review.holds.get(id) == complaint.hold()
}

spec fn is_saved(
  before: State,
  after: State,
  viewer: Viewer,
  id: Str,
  complaint: Complaint,
  now: Time,
) -> Bool {
  key = complaint.filing.delivery
  only_puts(before.complaints, after.complaints, id, viewer.project_id())
    and identical(opened(after.complaints.row(id)), some(complaint))
    and only_puts(before.deliveries, after.deliveries, key, viewer.project_id())
    and opened(before.deliveries.row(key)) is some(earlier)
    and opened(after.deliveries.row(key)) is some(later)
    and later.carries_on(earlier, now)
}

// Finds out if what's asked for has been ordered since the delivery, so that it isn't quoted again.
fn later_cover(state: State, viewer: Viewer, delivery: Delivery, report: Report) -> Text? {
  latest = try viewer.read(state.milestones.get(delivery.milestone)).in_force
  is_covered = is_breach(orders.terms_of(state, viewer, latest), report)
    and not is_breach(orders.terms_of(state, viewer, delivery.order), report)
  if is_covered { latest } else { none }
}

// The agency doesn't warrant what it has since been told to change, once it has delivered that.
fn require_still_owed(state: State, viewer: Viewer, delivery: Delivery, report: Report) {
  latest_id = viewer.read(state.milestones.get(delivery.milestone)).latest_delivery
    else panic("the milestone has this delivery")
  latest = viewer.read(state.deliveries.get(latest_id))
  if not is_breach(orders.terms_of(state, viewer, latest.order), report) {
    fail error.conflict("A later delivery's terms don't make this a defect.", code: "superseded")
  }
}

fn is_ruled(state: State, topic: Topic) -> Bool {
  state.complaints.count_by(it => it.lowered, topic) > 0
}

fn already_ruled(state: State, topic: Topic) -> error.Error {
  id = state.complaints.all_with_key(it => it.lowered, topic).limit(1).keys()[0]
  error.with_subject(error.conflict(code: "already_ruled"), id)
}

// The server's reply to any failure. An error's own message can't have an id in it.
pub fn errors(request: Request, failure: error.Error) -> Response {
  if failure.client_code() != "already_ruled" { return http.coded_errors(request, failure) }
  message = "Both sponsors have lowered the verdict on complaint {failure.subject}, which has the "
    + "same requirement and device. Only the client's sponsor may file it again."
  http.json(409, json.object().put("error", "already_ruled").put("message", message).finish())
}

data NewComplaint is Json { note: Prose, requirement: Key?, device: Title?, result: Observed }

// Files a complaint about one of the viewer's deliveries, and returns it with its id.
fn add_complaint(
  edit state: State,
  edit tx: Tx,
  viewer: Viewer,
  delivery_id: Str,
  report: Report,
  note: Prose,
) -> (Text, Complaint) {
  // A client who reports a blocking defect in time isn't silent. Even if they're refused, the clock
  // isn't left running, or set to start again, unless the sponsors have lowered the same report.
  claim if blocks_in_time(old state, delivery_id, report, tx.now)
      and (viewer.is_allowed(:refile) or not is_ruled(old state, topic_of(delivery_id, report))) {
    opened(state.deliveries.row(delivery_id)) is some(later)
      and later.review.is_paused(tx.now)
      and later.review.deadline() is none
  }

  // Nor is a holdback left to be released over one that's reported under warranty.
  claim if blocks_under_warranty(old state, delivery_id, report, tx.now)
      and (viewer.is_allowed(:refile) or not is_ruled(old state, topic_of(delivery_id, report))) {
    opened(state.deliveries.row(delivery_id)) is some(later)
      and later.release_at() is none
      and later.released == opened((old state).deliveries.row(delivery_id))?.released
  }

  // The rules' proofs for the route go by these.
  claim if succeeds {
    is_saved(old state, state, viewer, result.0, result.1, tx.now)
  }

  claim if succeeds and result.1.filing.under_warranty {
    opened(state.deliveries.row(delivery_id))?.warranty_until() is some(end) and tx.now < end
  }

  var delivery = viewer.read(state.deliveries.get(delivery_id))
  delivery.advance(tx.now)
  delivery.require_open_to_complaints(tx.now)
  filing = Filing {
    delivery: delivery_id,
    note,
    report,
    covered_by: later_cover(state, viewer, delivery, report),
    filed: Stamp { by: tx.user_id, at: tx.now },
    under_warranty: delivery.review.acceptance is not none,
  }

  complaint = Complaint(filing, orders.terms_of(state, viewer, delivery.order))
  if complaint.filing.under_warranty and complaint.verdict is not :extra_work {
    require_still_owed(state, viewer, delivery, report)
  }

  topic = topic_of(delivery_id, report)
  if complaint.verdict is not :extra_work
      and is_ruled(state, topic)
      and not viewer.is_allowed(:refile) {
    fail already_ruled(state, topic)
  }

  is_full = state.complaints.count_by(it => it.delivery, delivery_id) >= max_per_delivery
  is_urgent = complaint.hold() is not none and delivery.due() is not none
  if is_full and not is_urgent {
    fail error.conflict("This delivery has as many complaints as it may.", code: "quota")
  }

  id = tx.new_id()
  if state.complaints.has(id) { panic("a new id isn't in use") }
  save(edit state, viewer, id, complaint, tx.now)
  prove opened(state.deliveries.row(delivery_id)) is some(later)
    and later.review.holds.get(id) == complaint.hold()
  prove opened(state.deliveries.row(delivery_id)) is some(later)
    and later.review.acceptance == delivery.review.acceptance
  (id, complaint)
}

spec fn blocks_in_time(state: State, delivery_id: Str, report: Report, now: Time) -> Bool {
  opened(state.deliveries.row(delivery_id)) is some(delivery)
    and delivery.review.acceptance is none
    and delivery.review.counted_by(now) < delivery.review.period
    and opened(state.orders.row(delivery.order)) is some(order)
    and judge(order.proposal.terms, report) returns judgment
    and judgment.verdict is :blocking_defect
}

spec fn blocks_under_warranty(state: State, delivery_id: Str, report: Report, now: Time) -> Bool {
  opened(state.deliveries.row(delivery_id)) is some(delivery)
    and delivery.warranty_until() is some(end)
    and now < end
    and opened(state.orders.row(delivery.order)) is some(order)
    and judge(order.proposal.terms, report) returns judgment
    and judgment.verdict is :blocking_defect
    and opened(state.milestones.row(delivery.milestone))?.latest_delivery is some(latest_id)
    and opened(state.deliveries.row(latest_id)) is some(latest)
    and opened(state.orders.row(latest.order)) is some(current)
    and is_breach(current.proposal.terms, report)
}

fn file(caller: SignedIn<Text>, request: Request, id: Str, new: NewComplaint) -> Response {
  database.write(request, caller, (state, tx) => {
    (viewer, _) = access.open(state, caller, state.deliveries.get(id))
    viewer.permit(tx, :complain)
    report = Report { requirement: new.requirement, device: new.device, result: new.result }
    (complaint_id, complaint) = add_complaint(edit state, edit tx, viewer, id, report, new.note)
    Created(view(state, viewer, complaint_id, complaint, tx.now)).respond()
  })
}

// Takes a step on one of the viewer's complaints, and adds it to the history.
pub fn record(
  edit state: State,
  edit tx: Tx,
  viewer: Viewer,
  id: Str,
  step: Step,
  note: Prose,
) -> Complaint {
  // Whatever has been signed since, a step goes by the terms of the complaint's delivery.
  spec was = opened((old state).complaints.row(id))
  claim before Complaint.apply(_, _, _, terms, _) {
    identical(some(terms), delivered_terms(old state, was))
  }

  claim if succeeds and holds_agree(old state) { holds_agree(state) }

  // The rules' proofs for the routes go by these, which is far quicker than reading the body.
  claim tx.user_id == old tx.user_id and tx.now == old tx.now
  claim if succeeds {
    viewer.id == tx.user_id and viewer.is_allowed(action_for(step))
  }

  claim if succeeds {
    was is some(earlier)
      and delivered_terms(old state, was) is some(terms)
      and result.follows(earlier, step, viewer.side, terms, tx.now)
      and is_saved(old state, state, viewer, id, result, tx.now)
      and adds_event(old state, state, viewer, id, Event {
        step,
        note,
        stamp: Stamp { by: tx.user_id, at: tx.now },
      })
  }

  // This follows from the above. `orders.sign` needs it spelled out, but it slows the other routes.
  claim if succeeds and step is :order(_) {
    (every key: Text {
      opened(state.complaints.row(key))?.filing.filed
        == opened((old state).complaints.row(key))?.filing.filed
    })
      and (every key: (Text, Text) {
        identical(state.events.row(key), (old state).events.row(key))
          or opened(state.events.row(key))?.stamp == Stamp { by: tx.user_id, at: tx.now }
      })
  }

  claim identical(state, State {
    ..old state,
    complaints: state.complaints,
    deliveries: state.deliveries,
    events: state.events,
  })

  viewer.permit(tx, action_for(step))
  var complaint = viewer.read(state.complaints.get(id))
  order_id = viewer.read(state.deliveries.get(complaint.filing.delivery)).order
  complaint.apply(step, viewer.side, orders.terms_of(state, viewer, order_id), tx.now)
  save(edit state, viewer, id, complaint, tx.now)

  event = Event { step, note, stamp: Stamp { by: tx.user_id, at: tx.now } }
  state.events.insert((id, tx.new_id()), viewer.own(event))
  complaint
}

spec fn delivered_terms(state: State, complaint: Complaint?) -> Terms? {
  delivery = try opened(state.deliveries.row(try complaint?.filing.delivery))
  opened(state.orders.row(delivery.order))?.proposal.terms
}

spec fn adds_event(before: State, after: State, viewer: Viewer, id: Str, event: Event) -> Bool {
  after.events.count_under(id) > before.events.count_under(id) and any event_id: Text {
    before.events.row((id, event_id)) is none
      and only_puts(before.events, after.events, (id, event_id), viewer.project_id())
      and identical(opened(after.events.row((id, event_id))), some(event))
  }
}

fn take_step(
  caller: SignedIn<Text>,
  request: Request,
  id: Str,
  step: Step,
  note: Prose,
) -> Response {
  // These steps depend on another row, so only `orders.sign` and `mark_duplicate` take them.
  proved require step is not :order(_) | :duplicate(_)

  database.write(request, caller, (state, tx) => {
    (viewer, _) = access.open(state, caller, state.complaints.get(id))
    complaint = record(edit state, edit tx, viewer, id, step, note)
    http.json_of(200, view(state, viewer, id, complaint, tx.now))
  })
}

fn action_for(step: Step) -> Action {
  match step {
    :fix => :fix
    :reopen(_) | :close => :complain
    :dispute => :dispute
    :rule(_) => :rule
    :order(_) => :sign
    :duplicate(_) => :mark_duplicate
  }
}

data Noted is Json { note: Prose }
data Retest is Json { note: Prose, result: Observed }
data Ruling is Json { note: Prose, verdict: Verdict }
data Marking is Json { note: Prose, of: Text }

fn fix(caller: SignedIn<Text>, request: Request, id: Str, body: Noted) -> Response {
  take_step(caller, request, id, :fix, body.note)
}

fn reopen(caller: SignedIn<Text>, request: Request, id: Str, body: Retest) -> Response {
  take_step(caller, request, id, :reopen(body.result), body.note)
}

fn close(caller: SignedIn<Text>, request: Request, id: Str, body: Noted) -> Response {
  take_step(caller, request, id, :close, body.note)
}

fn dispute(caller: SignedIn<Text>, request: Request, id: Str, body: Noted) -> Response {
  take_step(caller, request, id, :dispute, body.note)
}

fn rule(caller: SignedIn<Text>, request: Request, id: Str, body: Ruling) -> Response {
  take_step(caller, request, id, :rule(body.verdict), body.note)
}

// Finds a complaint that a request's body names.
pub fn named(state: State, viewer: Viewer, id: Str) -> Complaint {
  viewer.find(state.complaints.get(id))
    else fail error.bad_request("This project has no such complaint.", code: "unknown_complaint")
}

// Whether the `shown` report is at least as bad as each result that reopened this complaint.
fn covers_reopenings(state: State, viewer: Viewer, id: Str, shown: Report, terms: Terms) -> Bool {
  claim result == rules.is_never_reopened_worse(state, id, shown, terms)

  state.events.all().under(id).keys().all(key => {
    :reopen(found) = viewer.read(state.events.get(key)).step else return true
    shown.is_as_bad_as(found, terms)
  })
}

// Fails unless the viewer may mark this complaint as a duplicate of that original.
fn require_duplicate(state: State, viewer: Viewer, id: Str, original_id: Str) {
  (repeat, original) = (viewer.read(state.complaints.get(id)), named(state, viewer, original_id))
  repeat.require_markable()
  if id == original_id or not repeat.is_repeat_of(original) {
    fail error.conflict(
      "The original has to be another complaint with this delivery, requirement and device, and not a duplicate.",
      code: "not_a_repeat",
    )
  }

  // Whoever could close it may give it up. For anyone else, the original has to take its place.
  if viewer.is_allowed(action_for(:close)) { return }
  if original.progress is not :open {
    fail error.conflict(
      "The original isn't open, so only the client can mark this.",
      code: "not_covered",
    )
  }

  if not original.weighs_as_much_as(repeat) {
    fail error.conflict(
      "The original may oblige the agency to less, so only the client can mark this.",
      code: "not_covered",
    )
  }

  if repeat.verdict is :extra_work { return }
  order_id = viewer.read(state.deliveries.get(repeat.filing.delivery)).order
  (shown, terms) = (original.filing.report, orders.terms_of(state, viewer, order_id))
  if not shown.is_as_bad_as(repeat.filing.report.result, terms)
      or not covers_reopenings(state, viewer, id, shown, terms) {
    fail error.conflict(
      "This has a result that may be worse than the original's, so only the client can mark it.",
      code: "not_covered",
    )
  }
}

fn mark_duplicate(caller: SignedIn<Text>, request: Request, id: Str, body: Marking) -> Response {
  database.write(request, caller, (state, tx) => {
    (viewer, _) = access.open(state, caller, state.complaints.get(id))
    require_duplicate(state, viewer, id, body.of)
    complaint = record(edit state, edit tx, viewer, id, :duplicate(body.of), body.note)
    http.json_of(200, view(state, viewer, id, complaint, tx.now))
  })
}

fn list(caller: SignedIn<Text>, request: Request, id: Str, wanted: Wanted) -> Page<ComplaintView> {
  now = Clock.now()
  database.read(request, state => {
    (viewer, _) = access.open(state, caller, state.deliveries.get(id))
    rows = state.complaints.all_with_key(it => it.delivery, id)
    paging.reply(rows.page(wanted.from, wanted.limit, (key, row) => {
      view(state, viewer, key, viewer.read(row), now)
    }))
  })
}

// What's waiting for the sponsors.
fn list_disputes(
  caller: SignedIn<Text>,
  request: Request,
  id: Str,
  wanted: Wanted,
) -> Page<ComplaintView> {
  now = Clock.now()
  database.read(request, state => {
    viewer = access.viewer_for(state, caller, id)
    rows = state.complaints.all_with_key(it => it.disputed, id)
    paging.reply(rows.page(wanted.from, wanted.limit, (key, row) => {
      view(state, viewer, key, viewer.read(row), now)
    }))
  })
}

fn show(caller: SignedIn<Text>, request: Request, id: Str) -> ComplaintView {
  now = Clock.now()
  database.read(request, state => {
    (viewer, complaint) = access.open(state, caller, state.complaints.get(id))
    view(state, viewer, id, complaint, now)
  })
}

data EventView is Json { step: Step, note: Text, taken: Byline }

fn list_history(
  caller: SignedIn<Text>,
  request: Request,
  id: Str,
  wanted: Wanted,
) -> Page<EventView> {
  database.read(request, state => {
    (viewer, _) = access.open(state, caller, state.complaints.get(id))
    paging.reply(state.events.all().under(id).page(wanted.from, wanted.limit, (_, row) => {
      event = viewer.read(row)
      EventView { step: event.step, note: event.note, taken: viewer.named(event.stamp) }
    }))
  })
}

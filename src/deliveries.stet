// The routes for deliveries, their acceptance and what's billable.
import format
import json { Json }
import time
import server/http { Created, Reply, Request, Response, SignedIn }
import server/jobs
import server/saved_state { Tx }
import server/verbs { Verbs }
import ./access { Byline, Viewer }
import ./delivery { Delivery, Part, Status, charge, holdback_of, order_to_deliver }
import ./holds { holds_agree }
import ./orders
import ./paging { Page, Wanted }
import ./review { Approval, Review }
import ./rows { only_puts, opened }
import ./stamp { Stamp }
import ./state { LineKey, State, database }
import ./terms { Amount, Price }
import ./words { Prose }

pub fn add_routes(edit router: http.Router<Text>) {
  router.write("POST /milestones/:id/deliveries", deliver)
  router.read("GET /milestones/:id/deliveries", list)
  router.read("GET /deliveries/:id", show)
  router.write("POST /deliveries/:id/accept", accept)
  router.write("POST /deliveries/:id/release", release)
  router.read("GET /projects/:id/billable", list_billable)
  router.background(() => {
    jobs.when_due(database, s => s.deliveries.times(it => it.due), access.let_time_pass)
  })
}

// `by` is none if it was accepted, or released, by silence.
data ApprovalView { by: Text?, at: Moment }
ApprovalView is Json { writes_null = true }

fn approval_view(viewer: Viewer, approval: Approval) -> ApprovalView {
  by = match approval {
    :by_silence(_) => none
    :by_sponsor(stamp) => some(viewer.named(stamp).by)
  }

  ApprovalView { by, at: approval.at() }
}

data DeliveryView {
  id: Text,
  milestone: Text,
  order: Text,
  amount: Amount,
  holdback: Price,
  currency: Text,
  note: Text,
  delivered: Byline,
  status: Status,
  seconds_left: time.Seconds?,
  deadline: Moment?,
  accepted: ApprovalView?,
  warranty_until: Moment?,
  release_at: Moment?,
  released: ApprovalView?,
}

DeliveryView is Json { writes_null = true }

fn view(viewer: Viewer, id: Str, delivery: Delivery, now: Moment) -> DeliveryView {
  left = delivery.review.period - delivery.review.counted_by(now)
  DeliveryView {
    id,
    milestone: delivery.milestone,
    order: delivery.order,
    amount: delivery.amount,
    holdback: delivery.holdback,
    currency: viewer.project.currency,
    note: delivery.note,
    delivered: viewer.named(delivery.delivered),
    status: delivery.status(now),
    seconds_left: if delivery.review.acceptance is none { time.Seconds(left) } else { none },
    deadline: delivery.review.deadline(),
    accepted: delivery.review.acceptance.map(acceptance => approval_view(viewer, acceptance)),
    warranty_until: delivery.warranty_until(),
    release_at: delivery.release_at(),
    released: delivery.released.map(released => approval_view(viewer, released)),
  }
}

data NewDelivery is Json { note: Prose }

fn deliver(caller: SignedIn<Text>, request: Request, id: Str, new: NewDelivery) -> Response {
  database.write(request, caller, (state, tx) => {
    var (viewer, milestone) = access.open(state, caller, state.milestones.get(id))
    viewer.permit(tx, :deliver)
    latest = milestone.latest_delivery.map(key => viewer.read(state.deliveries.get(key)))
    order = order_to_deliver(milestone, latest)
    terms = orders.terms_of(state, viewer, order)
    amount = charge(edit milestone, terms)
    delivery = Delivery {
      milestone: id,
      order,
      amount,
      note: new.note,
      delivered: Stamp { by: tx.user_id, at: tx.now },
      review: Review(terms.review_period(), tx.now),
      warranty_days: terms.warranty_days,
      holdback: holdback_of(amount, terms.holdback_percent),
    }

    delivery_id = tx.new_id()
    milestone.latest_delivery = delivery_id
    state.milestones.put(id, viewer.own(milestone))
    state.deliveries.insert(delivery_id, viewer.own(delivery))
    Created(view(viewer, delivery_id, delivery, tx.now)).respond()
  })
}

fn add_acceptance(edit state: State, tx: Tx, viewer: Viewer, id: Str) -> Delivery {
  claim if holds_agree(old state) { holds_agree(state) }
  claim identical(state, State { ..old state, deliveries: state.deliveries })
  claim if succeeds {
    only_puts(old state.deliveries, state.deliveries, id, viewer.project_id())
      and identical(opened(state.deliveries.row(id)), some(result))
      and opened((old state).deliveries.row(id)) is some(earlier)
      and identical(result, Delivery { ..earlier, review: result.review })
      and earlier.review.acceptance is none
      and result.review.acceptance == :by_sponsor(Stamp { by: tx.user_id, at: tx.now })
  }

  var delivery = viewer.read(state.deliveries.get(id))
  delivery.review.accept(tx.user_id, tx.now)
  state.deliveries.put(id, viewer.own(delivery))
  delivery
}

fn accept(caller: SignedIn<Text>, request: Request, id: Str) -> Response {
  database.write(request, caller, (state, tx) => {
    (viewer, _) = access.open(state, caller, state.deliveries.get(id))
    viewer.permit(tx, :accept)
    delivery = add_acceptance(edit state, tx, viewer, id)
    http.json_of(200, view(viewer, id, delivery, tx.now))
  })
}

fn release(caller: SignedIn<Text>, request: Request, id: Str) -> Response {
  database.write(request, caller, (state, tx) => {
    var (viewer, delivery) = access.open(state, caller, state.deliveries.get(id))
    viewer.permit(tx, :release)
    delivery.release(tx.user_id, tx.now)
    state.deliveries.put(id, viewer.own(delivery))
    http.json_of(200, view(viewer, id, delivery, tx.now))
  })
}

fn show(caller: SignedIn<Text>, request: Request, id: Str) -> DeliveryView {
  now = Clock.now()
  database.read(request, state => {
    (viewer, delivery) = access.open(state, caller, state.deliveries.get(id))
    view(viewer, id, delivery, now)
  })
}

fn list(caller: SignedIn<Text>, request: Request, id: Str, wanted: Wanted) -> Page<DeliveryView> {
  now = Clock.now()
  database.read(request, state => {
    (viewer, _) = access.open(state, caller, state.milestones.get(id))
    rows = state.deliveries.all_with_key(it => it.milestone, id)
    paging.reply(
      rows.page(wanted.from, wanted.limit, (key, row) => view(viewer, key, viewer.read(row), now))
    )
  })
}

// The delivery's `amount` is just this part's.
data LineView { delivery: format.Flat<DeliveryView>, part: Part, billable_at: Moment }
LineView is Json

fn line_view(viewer: Viewer, id: Str, delivery: Delivery, part: Part, now: Moment) -> LineView {
  line = delivery.line(part) else panic("only a billable part is listed")
  shown = DeliveryView { ..view(viewer, id, delivery, now), amount: line.amount }
  LineView { delivery: format.Flat(shown), part, billable_at: line.at }
}

fn cursor_for(line: LineView) -> Text { "{line.delivery.value.id}.{line.part.name}" }

// Returns none, and so the first page, unless the cursor is for one of the project's lines.
fn key_at(state: State, viewer: Viewer, cursor: Str) -> LineKey? {
  (id, name) = cursor.cut('.')
  part = try Part.from_name(try name)
  line = try viewer.find(state.deliveries.get(id))?.line(part)
  (viewer.project_id(), line.at, id, Int(part))
}

// A delivery can be in this index twice, and the store's `page` wouldn't say for which part.
fn list_billable(
  caller: SignedIn<Text>,
  request: Request,
  id: Str,
  wanted: Wanted,
) -> Page<LineView> {
  now = Clock.now()
  database.read(request, state => {
    viewer = access.viewer_for(state, caller, id)
    rows =
      state.deliveries.all_by(it => it.billable).under(id).after(key_at(state, viewer, wanted.from))
    var items = rows.limit(wanted.limit + 1).map(row => {
      line_view(viewer, row.key(), viewer.read(row.value()), Part.all[row.walk_key().3], now)
    })

    next = if items.size > wanted.limit { some(cursor_for(items[wanted.limit - 1])) } else { none }
    items.truncate(wanted.limit)
    Page { items, next }
  })
}

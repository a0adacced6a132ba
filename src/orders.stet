// The routes for orders. A milestone's first order is its requirements, and the rest are change
// orders.
import error
import json { Json }
import server/http { Created, Reply, Request, Response, SignedIn }
import server/verbs { Verbs }
import ./access { Byline, Viewer }
import ./complaints
import ./complaints/saving
import ./order { Milestone, Order, Proposal, Status }
import ./paging { Page, Wanted }
import ./rows { only_puts, opened }
import ./space { order_bytes }
import ./stamp { Stamp }
import ./state { State, database }
import ./terms { Change, Terms, amend }
import ./words { Prose }

pub fn add_routes(edit router: http.Router<Text>) {
  router.write("POST /milestones/:id/orders", draft)
  router.read("GET /milestones/:id/orders", list)
  router.read("GET /orders/:id", show)
  router.write("POST /orders/:id/sign", sign)
  router.write("POST /orders/:id/decline", decline)
}

const max_terms_bytes = 1_000_000

// Terms can be long, so a list leaves them out.
data OrderView {
  id: Text,
  milestone: Text,
  status: Status,
  amends: Text?,
  complaint: Text?,
  note: Text,
  change: Change,
  drafted: Byline,
  agency_signed: Byline?,
  client_signed: Byline?,
  declined: Byline?,
  terms: Terms?? = none,
}

OrderView is Json { writes_null = true }

fn summary(viewer: Viewer, id: Str, order: Order, milestone: Milestone) -> OrderView {
  OrderView {
    id,
    milestone: order.proposal.milestone,
    status: order.status(milestone),
    amends: order.proposal.amends,
    complaint: order.proposal.complaint,
    note: order.proposal.note,
    change: order.proposal.change,
    drafted: viewer.named(order.proposal.drafted),
    agency_signed: order.signature(:agency).map(stamp => viewer.named(stamp)),
    client_signed: order.signature(:client).map(stamp => viewer.named(stamp)),
    declined: order.declined.map(stamp => viewer.named(stamp)),
  }
}

fn view(viewer: Viewer, id: Str, order: Order, milestone: Milestone) -> OrderView {
  OrderView { ..summary(viewer, id, order, milestone), terms: some(some(order.proposal.terms)) }
}

pub fn terms_of(state: State, viewer: Viewer, order_id: Str) -> Terms {
  viewer.read(state.orders.get(order_id)).proposal.terms
}

fn require_chargeable(state: State, viewer: Viewer, complaint_id: Str) {
  complaints.named(state, viewer, complaint_id).require_chargeable()
}

data Draft is Json { complaint: Text?, note: Prose, change: Change }

fn draft(caller: SignedIn<Text>, request: Request, id: Str, new: Draft) -> Response {
  database.write(request, caller, (state, tx) => {
    (viewer, milestone) = access.open(state, caller, state.milestones.get(id))
    viewer.permit(tx, :draft)
    if new.complaint is some(complaint_id) { require_chargeable(state, viewer, complaint_id) }
    terms = amend(milestone.in_force.map(order_id => terms_of(state, viewer, order_id)), new.change)
    milestone.require_no_refund(terms)
    if json.encode(terms).size > max_terms_bytes {
      fail error.conflict("A milestone's terms may take up to 1 MB.", code: "quota")
    }

    order = Order(Proposal {
      milestone: id,
      amends: milestone.in_force,
      complaint: new.complaint,
      note: new.note,
      change: new.change,
      terms,
      drafted: Stamp { by: tx.user_id, at: tx.now },
    })

    state.use_space(tx.user_id, order_bytes(order.proposal))
    order_id = tx.new_id()
    state.orders.insert(order_id, viewer.own(order))
    Created(view(viewer, order_id, order, milestone)).respond()
  })
}

// Signs one of the viewer's orders for their side, and returns it with its milestone. The rules'
// proofs for `sign` go by these claims, and run out of time if they have to read the body.
fn add_signature(edit state: State, viewer: Viewer, id: Str, stamp: Stamp) -> (Order, Milestone) {
  claim identical(state, State { ..old state, orders: state.orders, milestones: state.milestones })
  claim if succeeds {
    signed = result.0
    key = signed.proposal.milestone
    only_puts(old state.orders, state.orders, id, viewer.project_id())
      and identical(opened(state.orders.row(id)), some(signed))
      and opened((old state).orders.row(id)) is some(was)
      and signed.adds_signature(was, viewer.side, stamp)
      and only_puts(old state.milestones, state.milestones, key, viewer.project_id())
      and opened((old state).milestones.row(key)) is some(earlier)
      and opened(state.milestones.row(key)) is some(later)
      and earlier.in_force == signed.proposal.amends
      and identical(later, Milestone {
        ..earlier,
        in_force: if signed.is_signed() { some(id) } else { earlier.in_force },
      })
  }

  var order = viewer.read(state.orders.get(id))
  var milestone = viewer.read(state.milestones.get(order.proposal.milestone))
  order.sign(id, edit milestone, viewer.side, stamp)
  state.orders.put(id, viewer.own(order))
  state.milestones.put(order.proposal.milestone, viewer.own(milestone))
  (order, milestone)
}

fn sign(caller: SignedIn<Text>, request: Request, id: Str) -> Response {
  database.write(request, caller, (state, tx) => {
    (viewer, _) = access.open(state, caller, state.orders.get(id))
    viewer.permit(tx, :sign)
    (order, milestone) = add_signature(edit state, viewer, id, Stamp { by: tx.user_id, at: tx.now })

    // The complaint may have been disputed, overturned or marked as a duplicate since the draft.
    // Its `order` step is refused for the same reasons.
    if order.proposal.complaint is some(complaint_id) {
      if order.is_signed() {
        _ = saving.record(
          edit state,
          edit tx,
          viewer,
          complaint_id,
          :order(id),
          order.proposal.note,
        )
      } else {
        require_chargeable(state, viewer, complaint_id)
      }
    }

    http.json_of(200, view(viewer, id, order, milestone))
  })
}

fn decline(caller: SignedIn<Text>, request: Request, id: Str) -> Response {
  database.write(request, caller, (state, tx) => {
    var (viewer, order) = access.open(state, caller, state.orders.get(id))
    viewer.permit(tx, :sign)
    milestone = viewer.read(state.milestones.get(order.proposal.milestone))
    order.decline(milestone, Stamp { by: tx.user_id, at: tx.now })
    state.orders.put(id, viewer.own(order))
    http.json_of(200, view(viewer, id, order, milestone))
  })
}

fn list(caller: SignedIn<Text>, request: Request, id: Str, wanted: Wanted) -> Page<OrderView> {
  database.read(request, state => {
    (viewer, milestone) = access.open(state, caller, state.milestones.get(id))
    rows = state.orders.all_with_key(it => it.milestone, id)
    paging.reply(rows.page(wanted.from, wanted.limit, (key, row) => {
      summary(viewer, key, viewer.read(row), milestone)
    }))
  })
}

fn show(caller: SignedIn<Text>, request: Request, id: Str) -> OrderView {
  database.read(request, state => {
    (viewer, order) = access.open(state, caller, state.orders.get(id))
    view(viewer, id, order, viewer.read(state.milestones.get(order.proposal.milestone)))
  })
}

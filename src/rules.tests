// Each test makes a change that only a route with a bug would, and names the rule that refuses it.
import json
import server/private_rows { Private }
import server/saved_state
import ./complaint { Complaint, Event, Filing, Step }
import ./delivery { Delivery }
import ./judging { Observed, Report, Verdict }
import ./order { Milestone, Order, Proposal }
import ./project { Account, Currency, Project, Side }
import ./review { Review, Time }
import ./space { quota_bytes }
import ./stamp { Stamp }
import ./state { State }
import ./terms { Change, Price, Quantity, Requirement, Terms, WarrantyDays, amend }

fn day(n: Int) -> Time {
  Time.of(Moment.epoch() + n * 24h) else panic("it's close to 1970")
}

const change = json.decode<Change>(`
  {"review_days": 10, "price": 100, "set": {"login": {"text": "Log in", "target": "works", "blocking": true}}}
  `)

const first_terms = amend(none, change)

// The changes that are tested are all made on day 5.
fn stamp(by: Str, on: Int = 5) -> Stamp { Stamp { by, at: day(on) } }

fn draft(amends: Text?, complaint: Text? = none) -> Order {
  terms = amend(amends.map(_ => first_terms), change)
  Order(Proposal {
    milestone: "m",
    amends,
    complaint,
    note: "Terms",
    change,
    terms,
    drafted: stamp("ann"),
  })
}

fn signed(take order: Order, signers: [(Side, Text)], on: Int = 5) -> Order {
  var milestone = Milestone { title: "Beta", in_force: order.proposal.amends }
  for (side, by) in signers { order.sign("", edit milestone, side, stamp(by, on)) }
  order
}

fn agreed(take order: Order) -> Order { signed(order, [(:agency, "ann"), (:client, "cy")]) }

fn declined(take order: Order, by: Str) -> Order {
  order.decline(Milestone { title: "Beta", in_force: order.proposal.amends }, stamp(by))
  order
}

fn file(terms: Terms, by: Str = "cy", under_warranty: Bool = false) -> Complaint {
  report = Report { requirement: "login", device: none, result: :failed }
  Complaint(
    Filing {
      delivery: "d",
      note: "Broken",
      report,
      covered_by: none,
      filed: stamp(by),
      under_warranty,
    },
    terms,
  )
}

// Ann sponsors the agency, and Cy the client.
fn new_project(currency: Currency) -> Project {
  Project("App", currency, Account { id: "ann", name: "Ann" }, Account { id: "cy", name: "Cy" })
}

// The rows of one project.
data Rows {
  project: Project,
  milestone: Milestone,
  orders: Map<Text, Order>,
  delivery: Delivery,
  complaint: Complaint?,
  events: List<Event> = [],
  second_delivery: Delivery? = none,
  second_complaint: Complaint? = none,
  owner: Text = "p",
}

// The order "o" was delivered on day 0, and "next" is a draft.
fn in_review() -> Rows {
  Rows {
    project: new_project("EUR"),
    milestone: Milestone {
      title: "Beta",
      in_force: "o",
      latest_delivery: "d",
      delivered_price: 100,
    },
    orders: Map.of_pairs([("o", agreed(draft(none))), ("next", draft("o"))]),
    delivery: Delivery {
      milestone: "m",
      order: "o",
      amount: 100,
      note: "Build",
      delivered: stamp("ann", on: 0),
      review: Review(240h, day(0)),
    },
    complaint: none,
  }
}

// That delivery is accepted, and "next" has added 100 to the price.
fn amended() -> Rows {
  var rows = in_review()
  rows.delivery.review.accept("cy", day(1))
  rows.orders["next"] = agreed(draft("o"))
  rows.milestone.in_force = "next"
  rows
}

fn Rows.deliver_again(edit self, by: Str, amount: Price) {
  @milestone.delivered_price = 200
  @milestone.latest_delivery = "e"
  @second_delivery = Delivery {
    ..@delivery,
    order: "next",
    amount,
    delivered: stamp(by),
    review: Review(240h, day(5)),
  }
}

fn paused() -> Rows {
  var rows = in_review()
  rows.complaint = file(first_terms)
  rows.delivery.review.track("c", :open, day(0))
  rows
}

// The history says that `by` took the step on day 5, whatever day the complaint is given.
fn Rows.take_step(
  edit self,
  step: Step,
  side: Side,
  by: Str,
  on: Int = 5,
  terms: Terms = first_terms,
) {
  edit complaint = @complaint else panic("there's no complaint")
  complaint.apply(step, side, terms, day(on))
  @delivery.track("c", complaint.hold(), day(5))
  @events.push(Event { step, note: "Why", stamp: stamp(by) })
}

// Writes the rows that may differ from `was`, as a route would.
fn Rows.save(self, edit state: State, was: Rows?) {
  state.projects.put("p", Private("p", @project))
  if was?.milestone != @milestone { state.milestones.put("m", Private(@owner, @milestone)) }
  if was?.delivery != @delivery { state.deliveries.put("d", Private(@owner, @delivery)) }
  if @second_delivery is some(delivery) { state.deliveries.put("e", Private(@owner, delivery)) }
  for id, order in @orders {
    if was?.orders.get(id) != order { state.orders.put(id, Private(@owner, order)) }
  }

  if @complaint is some(complaint) and was?.complaint != complaint {
    state.complaints.put("c", Private(@owner, complaint))
  }

  if @second_complaint is some(complaint) and was?.second_complaint != complaint {
    state.complaints.put("r", Private(@owner, complaint))
  }

  for i, event in @events {
    if was?.events.get(i) != event { state.events.put(("c", "{i}"), Private(@owner, event)) }
  }
}

// Returns the stored data before and after a change.
fn states<E>(start: Rows, make_change: fn(edit Rows) fails E) -> (State, State) {
  var before = State {}
  start.save(edit before, none)
  var rows = copy start, after = copy before
  make_change(edit rows)
  rows.save(edit after, start)
  (before, after)
}

// Returns the name of the first rule that this change breaks on day 5, or "".
fn broken<E>(user: Str, start: Rows, make_change: fn(edit Rows) fails E) -> Text {
  (before, after) = states(start, make_change)
  var tx = saved_state.fake_tx(user, day(5))
  saved_state.run_rules(before, after, edit tx)
  tx.broken_rule.map(e => e.text()) else ""
}

test "only its sponsors change a project" {
  user = each("ann", "eve")
  expect broken(user, in_review(), rows => rows.project.add(:agency, Account {
    id: "eve",
    name: "Eve",
  })) == if user == "ann" { "" } else { "only its sponsors change a project" }
}

test "a sponsor can't choose the other side's people, or the currency" {
  var start = in_review()
  start.project.add(:client, Account { id: "tess", name: "Tess" })
  user = each("ann", "cy")
  expect broken(user, start, rows => match each(0..3) {
    0 => rows.project.add(:client, Account { id: "eve", name: "Eve" })
    1 => rows.project.remove(:client, "tess")
    else => rows.project.hand_over(:client, "tess")
  }) == if user == "cy" { "" } else { "a sponsor changes only their own side's team" }

  expect broken(user, in_review(), rows => { rows.project = new_project("USD") })
    == "a sponsor changes only their own side's team"
}

test "nothing binds until both sponsors have signed it, and then it never changes" {
  expect broken("cy", in_review(), rows => {
    rows.orders["next"] = signed(draft("o"), [(:client, "cy")])
  }) == ""

  expect broken("ann", in_review(), rows => { rows.orders["next"] = agreed(draft("o")) })
    == "only a side's sponsor signs for it"
  expect broken("ann", in_review(), rows => { rows.milestone.in_force = "next" })
    == "terms are only replaced by an order that both sides signed"

  fixed = "what an order says never changes, and nor does a signed or declined one"
  expect broken("ann", in_review(), rows => { rows.orders["next"] = draft(none) }) == fixed
  expect broken("ann", in_review(), rows => { rows.orders["o"] = agreed(draft("next")) }) == fixed

  var start = in_review()
  start.orders["next"] = declined(draft("o"), "cy")
  expect broken("cy", start, rows => { rows.orders["next"] = draft("o") }) == fixed
}

test "only a sponsor declines an order" {
  var start = in_review()
  start.project.add(:client, Account { id: "tess", name: "Tess" })
  (user, by) = each(("ann", "ann"), ("cy", "cy"), ("tess", "tess"), ("ann", "cy"))
  expect broken(user, start, rows => { rows.orders["next"] = declined(draft("o"), by) })
    == if user == by and user != "tess" { "" } else { "only a sponsor declines an order" }
}

test "only the agency delivers, and only the client complains" {
  sides = "only the agency delivers, and only the client complains"
  user = each("ann", "cy")
  expect broken(user, in_review(), rows => {
    rows.complaint = file(first_terms, user)
    rows.delivery.review.track("c", :open, day(5))
  }) == if user == "cy" { "" } else { sides }

  expect broken(user, amended(), rows => rows.deliver_again(user, 100))
    == if user == "ann" { "" } else { sides }
}

test "an outsider can't change a project's rows, or take them" {
  insiders = "only someone on a project changes its rows"
  var start = paused()
  start.project.add(:client, Account { id: "lee", name: "Lee" })
  start.project.remove(:client, "lee")
  user = each("eve", "lee", "")
  expect broken(user, start, rows => { rows.milestone.title = "Mine" }) == insiders
  expect broken(user, start, rows => rows.take_step(:dispute, :client, user)) == insiders
  expect broken("ann", start, rows => {
    rows.owner = "other"
    rows.milestone.title = "Mine"
  }) == insiders
}

test "an order's terms say nothing that its change doesn't" {
  var proposal = copy draft("o").proposal
  login = proposal.terms.requirements.get("login") else panic("the change sets it")
  match each(0..9) {
    0 => proposal.terms.price = 201
    1 => proposal.terms.review_days = 1
    2 => proposal.terms.requirements["logo"] = login
    3 => proposal.terms.requirements["login"] = Requirement { ..login, blocking: false }
    4 => proposal.amends = none
    5 => proposal.change = Change { remove: ["login"], review_days: none, price: 100 }
    6 => proposal.terms.warranty_days = 1
    7 => proposal.terms.holdback_percent = 1
    else => {
      proposal.change.set.clear()
      proposal.terms.requirements.clear()
    }
  }

  expect broken("ann", in_review(), rows => { rows.orders["new"] = Order(proposal) })
    == "an order's terms are the earlier ones with its change applied"
}

test "a delivery keeps its terms and its price" {
  pinned = "a delivery keeps the terms that were in force when it was made"
  expect broken("ann", in_review(), rows => { rows.delivery.order = "next" }) == pinned
  expect broken("ann", in_review(), rows => { rows.delivery.amount = 101 }) == pinned
}

test "a delivery keeps the warranty and the holdback of its own order" {
  pinned = "a delivery keeps the warranty and the holdback of its own order"
  expect broken("ann", in_review(), rows => { rows.delivery.warranty_days = 1 }) == pinned
  expect broken("ann", in_review(), rows => { rows.delivery.holdback = 1 }) == pinned
  expect broken("ann", amended(), rows => {
    rows.deliver_again("ann", 100)
    edit second = rows.second_delivery else panic("it's just been delivered")
    if each(false, true) { second.warranty_days = 1 } else { second.holdback = 0.01 }
  }) == pinned
}

test "nothing is billed twice, or left out" {
  once = "a delivery is billed for what no earlier one was"
  expect broken("ann", in_review(), rows => { rows.milestone.delivered_price = 0 }) == once

  // This is checked after that rule, which would hide it.
  (before, after) = states(in_review(), rows => { rows.milestone.delivered_price = 0 })
  expect not amounts_add_up(before, after)

  amount = each(Price(0), 100, 200)
  expect broken("ann", amended(), rows => rows.deliver_again("ann", amount))
    == if amount == 100 { "" } else { once }
}

// This is checked after the rules for acceptances and releases, which would hide it.
test "a billable line never changes or goes" {
  var start = under_warranty(in_review(), 3)
  start.delivery.advance(day(5))
  (before, after) = states(start, rows => match each(0..4) {
    0 => rows.delivery.holdback = 20
    1 => rows.delivery.released = none
    2 => rows.delivery.released = :by_silence(day(5))
    else => rows.delivery.review = in_review().delivery.review
  })

  expect not lines_stand(before, after)
}

test "a delivery keeps its note and its stamp, even as it's accepted" {
  expect broken("cy", in_review(), rows => {
    rows.delivery.review.accept("cy", day(5))
    match each(0..3) {
      0 => rows.delivery.delivered.by = "cy"
      1 => rows.delivery.delivered.at = day(5)
      else => rows.delivery.note = "Another build"
    }
  }) == "a delivery keeps its note, and who made it and when"
}

test "nothing is dated back, or put in someone else's name" {
  stamped = "a new row says who made it and when"
  expect broken("ann", in_review(), rows => { rows.orders["new"] = draft("o") }) == ""
  expect broken("cy", in_review(), rows => { rows.orders["new"] = draft("o") }) == stamped
  expect broken("ann", paused(), rows => rows.take_step(:dispute, :agency, "cy")) == stamped

  expect broken("cy", in_review(), rows => {
    rows.orders["next"] = signed(draft("o"), [(:client, "cy")], on: 4)
  }) == "only a side's sponsor signs for it"

  (by, on) = each(("ann", 5), ("cy", 4))
  expect broken("cy", in_review(), rows => rows.delivery.review.accept(by, day(on)))
    == "only the client's sponsor or the full period accepts a delivery, for good"
}

test "a defect can't be charged for" {
  var start = paused()
  start.orders["next"] = signed(draft("o", "c"), [(:client, "cy")])
  expect broken("ann", start, rows => {
    rows.orders["next"] = signed(draft("o", "c"), [(:client, "cy"), (:agency, "ann")])
  }) == "a complaint is charged for only as extra work, and only once"
}

test "one signature doesn't turn a complaint into ordered work" {
  var start = in_review()
  start.complaint = file(amend(none, Change { review_days: 10, price: 0 }))
  start.orders["next"] = draft("o", "c")

  // "o" has both signatures, but isn't for this complaint.
  expect broken("ann", start, rows => {
    rows.orders["next"] = signed(draft("o", "c"), [(:agency, "ann")])
    rows.take_step(:order(each("next", "o")), :agency, "ann")
  }) == "a complaint is only ordered once both sides have signed for it"
}

test "a delivery isn't accepted early, or by the agency, or taken back" {
  earned = "only the client's sponsor or the full period accepts a delivery, for good"
  expect broken("cy", in_review(), rows => rows.delivery.review.accept("cy", day(5))) == ""
  expect broken("ann", in_review(), rows => rows.delivery.review.accept("cy", day(5))) == earned
  expect broken("", in_review(), rows => rows.delivery.review.advance(day(10))) == earned
  expect broken("cy", in_review(), rows => { rows.delivery.review = Review(240h, day(5)) })
    == earned

  var accepted = in_review()
  accepted.delivery.review.accept("cy", day(1))
  expect broken("cy", accepted, rows => { rows.delivery = in_review().delivery }) == earned
}

// The delivery holds 10 back, and was accepted on day 1.
fn under_warranty(take rows: Rows, days: WarrantyDays) -> Rows {
  rows.delivery.warranty_days = days
  rows.delivery.holdback = 10
  rows.delivery.review.accept("cy", day(1))
  rows
}

const earned_release = "a holdback is released when it's due or by the client's sponsor, for good"

test "a holdback isn't released early, or over a defect, or late, or taken back" {
  (days, on) = (each(WarrantyDays(3), 5), each(3, 4, 5, 6))
  (start, is_clear) = each((in_review(), true), (paused(), false), (fixed(0), false))
  expect broken("", under_warranty(start, days), rows => {
    rows.delivery.released = :by_silence(day(on))
  }) == if is_clear and days == 3 and on == 4 { "" } else { earned_release }

  var released = under_warranty(in_review(), 3)
  released.delivery.advance(day(5))
  expect broken("cy", released, rows => { rows.delivery.released = none }) == earned_release

  // Closing the last defect after the warranty has to release it.
  expect broken("cy", under_warranty(paused(), 3), rows => {
    rows.take_step(:close, :client, "cy")
    rows.delivery.released = none
  }) == earned_release
}

test "only the client's sponsor releases a holdback sooner, and only once it's accepted" {
  var start = under_warranty(paused(), 30)
  start.project.add(:client, Account { id: "tess", name: "Tess" })
  (user, by, on) = (each("ann", "cy", "tess"), each("ann", "cy", "tess"), each(4, 5))
  expect broken(user, start, rows => rows.delivery.release(by, day(on)))
    == if (user, by, on) == ("cy", "cy", 5) { "" } else { earned_release }

  if each(false, true) {
    start.delivery.holdback = 0
  } else {
    start.delivery.review = paused().delivery.review
  }

  expect broken("cy", start, rows => { rows.delivery.released = :by_sponsor(stamp("cy")) })
    == earned_release
}

test "a complaint is judged against its delivery's terms" {
  other_terms = amend(none, Change { review_days: 10, price: 0 })
  expect broken("cy", in_review(), rows => { rows.complaint = file(other_terms) })
    == "a complaint is judged against its delivery's terms"
}

test "a complaint at the very deadline is too late, even if no job has ended the review" {
  var start = in_review()
  delivered_on = each(-5, -4)
  start.delivery.review = Review(240h, day(delivered_on))
  expect broken("cy", start, rows => {
    rows.complaint = file(first_terms)
    rows.delivery.review.track("c", :open, day(5))
  })
    == if delivered_on == -4 {
      ""
    } else {
      "a complaint is filed before its review or its warranty ends"
    }
}

test "a complaint is under warranty only from acceptance until just before the warranty's end" {
  in_time = "a complaint is filed before its review or its warranty ends"
  (days, is_accepted, under_warranty) =
    (each(WarrantyDays(0), 4, 5), each(false, true), each(false, true))
  var start = in_review()
  start.delivery.warranty_days = days
  if is_accepted { start.delivery.review.accept("cy", day(1)) }
  is_right = if is_accepted { under_warranty and days == 5 } else { not under_warranty }
  expect broken("cy", start, rows => {
    rows.complaint = file(first_terms, under_warranty: under_warranty)
    rows.delivery.review.track("c", :open, day(5))
  }) == if is_right { "" } else { in_time }
}

test "a defect under warranty has to break the latest delivery's terms too" {
  var start = amended()
  start.delivery.warranty_days = 30
  is_dropped = each(false, true)
  var proposal = copy draft("o").proposal
  if is_dropped { proposal.terms.requirements.clear() }
  start.orders["next"] = agreed(Order(proposal))
  is_delivered = each(false, true)
  if is_delivered { start.deliver_again("ann", 100) }
  expect broken("cy", start, rows => {
    rows.complaint = file(first_terms, under_warranty: true)
    rows.delivery.review.track("c", :open, day(5))
  })
    == if is_dropped and is_delivered {
      "a new defect under warranty also breaks the terms of the latest delivery"
    } else {
      ""
    }
}

test "the clock stops for open blocking defects, and for nothing else" {
  tracked = "the clock stops for open blocking defects, and for nothing else"
  expect broken("cy", in_review(), rows => { rows.complaint = paused().complaint }) == tracked
  expect broken("cy", in_review(), rows => rows.delivery.review.track("c", :open, day(5)))
    == tracked
  expect broken("ann", paused(), rows => rows.delivery.review.track("c", none, day(5))) == tracked

  expect broken("cy", paused(), rows => rows.take_step(:close, :client, "cy")) == ""
  expect broken("ann", paused(), rows => rows.take_step(:close, :client, "ann"))
    == "only the client closes a complaint"
}

test "a delivery's blocking defects are still tracked once it's accepted" {
  tracked = "the clock stops for open blocking defects, and for nothing else"
  var start = paused()
  start.delivery.review.accept("cy", day(1))
  expect broken("ann", start, rows => rows.take_step(:fix, :agency, "ann")) == ""
  expect broken("ann", start, rows => rows.delivery.review.track("c", none, day(5))) == tracked
  expect broken("ann", start, rows => {
    rows.take_step(:fix, :agency, "ann")
    rows.delivery = start.delivery
  }) == tracked
}

test "only the agency reports a fix, and it can't choose the time" {
  dated = "only the agency reports a fix, and its time is when it does"
  on = each(-5, 4, 5, 6)
  expect broken("ann", paused(), rows => rows.take_step(:fix, :agency, "ann", on))
    == if on == 5 { "" } else { dated }
  expect broken("cy", paused(), rows => rows.take_step(:fix, :agency, "cy")) == dated
}

fn fixed(on: Int) -> Rows {
  var rows = paused()
  rows.take_step(:fix, :agency, "ann", on)
  rows
}

test "only the client reopens a fix, in time and by its delivery's terms" {
  judged = "only the client reopens a fix, in time and by its delivery's terms"
  reopen = Step.reopen(:failed)
  expect broken("cy", fixed(-4), rows => rows.take_step(reopen, :client, "cy")) == ""
  expect broken("ann", fixed(4), rows => rows.take_step(reopen, :client, "ann")) == judged
  expect broken("cy", fixed(-5), rows => rows.take_step(reopen, :client, "cy", on: 4)) == judged

  // The history can't pass it off as another step.
  expect broken("cy", fixed(4), rows => {
    rows.take_step(reopen, :client, "cy")
    rows.events[1].step = :dispute
  }) == judged

  // Only these later terms set a limit.
  var terms = copy first_terms
  for _, edit requirement in terms.requirements {
    requirement.target = :at_most(Quantity { value: 1, unit: "s" })
  }

  slow = Step.reopen(:measured(Quantity { value: 2, unit: "s" }))
  expect broken("cy", fixed(4), rows => rows.take_step(slow, :client, "cy", terms: terms)) == judged
}

test "one sponsor can't overturn a verdict" {
  together = "only the two sponsors together overturn a verdict"
  var start = paused()
  start.take_step(:dispute, :agency, "ann")
  expect broken("ann", start, rows => rows.take_step(:rule(:extra_work), :client, "ann"))
    == together

  start.take_step(:rule(:extra_work), :agency, "ann")
  expect broken("ann", start, rows => rows.take_step(:rule(:extra_work), :client, "ann"))
    == together
  expect broken("cy", start, rows => rows.take_step(:rule(:extra_work), :client, "cy")) == ""
}

test "a verdict isn't lowered by a ruling that the client gave before a reopening" {
  given = each(Verdict.all)
  var start = paused()
  start.take_step(:dispute, :agency, "ann")
  start.take_step(:rule(given), :client, "cy")
  open_with_ruling = start.complaint
  start.take_step(:fix, :agency, "ann")
  expect broken("cy", start, rows => {
    rows.take_step(:reopen(:failed), :client, "cy")
    rows.complaint = open_with_ruling
  })
    == if given is :blocking_defect {
      ""
    } else {
      "a verdict isn't lowered by a ruling that the client gave before a reopening"
    }
}

test "only the client's sponsor makes a new defect of what the sponsors have lowered" {
  var start = paused()
  start.project.add(:client, Account { id: "tess", name: "Tess" })
  (user, verdict) = (each("cy", "tess"), each(Verdict.all))
  start.take_step(:dispute, :agency, "ann")
  start.take_step(:rule(verdict), :agency, "ann")
  start.take_step(:rule(verdict), :client, "cy")
  expect broken(user, start, rows => {
    rows.second_complaint = file(first_terms, user)
    rows.delivery.review.track("r", :open, day(5))
  })
    == if user == "cy" or verdict is :blocking_defect {
      ""
    } else {
      "only the client's sponsor makes a new defect of what the sponsors have lowered"
    }
}

test "a complaint's history is complete, and is never rewritten" {
  recorded = "every change to a complaint stays in its history"
  var start = paused()
  expect broken("ann", start, rows => {
    rows.take_step(:fix, :agency, "ann")
    rows.events.clear()
  }) == recorded

  start.take_step(:fix, :agency, "ann")
  expect broken("ann", start, rows => { rows.events[0].note = "Something else" }) == recorded
}

// "c" repeats "r", on which each side has taken these steps on this day.
fn repeated(steps: [(Step, Side)], on: Int = 0) -> Rows {
  var rows = paused(), original = file(first_terms)
  for (step, side) in steps { original.apply(step, side, first_terms, day(on)) }
  rows.delivery.review.track("r", original.hold(), day(0))
  rows.second_complaint = original
  rows
}

const true_duplicate =
  "a duplicate repeats an original that's left as it was, and never changes again"

test "a duplicate has to repeat another complaint that isn't one" {
  original_id = each("r", "c", "missing")
  expect broken("cy", repeated([]), rows => rows.take_step(:duplicate(original_id), :client, "cy"))
    == if original_id == "r" { "" } else { true_duplicate }

  var start = repeated([(:duplicate("c"), :client)])
  if each(false, true) {
    var filing = copy file(first_terms).filing
    filing.report.device = "iPad"
    start.second_complaint = Complaint(filing, first_terms)
  }

  expect broken("cy", start, rows => rows.take_step(:duplicate("r"), :client, "cy"))
    == true_duplicate
}

// This is checked after the rules for histories and verdicts, which would hide it.
test "a marking changes neither the original nor a verdict, and is final" {
  var start = repeated([])
  slip = each(0..3)
  if slip == 2 { start.take_step(:duplicate("r"), :client, "cy") }
  (before, after) = states(start, rows => match slip {
    0 => {
      rows.take_step(:duplicate("r"), :client, "cy")
      rows.second_complaint = repeated([(:close, :client)]).second_complaint
    }
    1 => {
      for (step, side) in lowering(:extra_work) { rows.take_step(step, side, "cy") }
      rows.take_step(:duplicate("r"), :client, "cy")
    }
    else => rows.complaint = file(first_terms)
  })

  expect not duplicates_repeat_originals(before, after)
}

fn lowering(verdict: Verdict) -> List<(Step, Side)> {
  [(:dispute, :agency), (:rule(verdict), :agency), (:rule(verdict), :client)]
}

fn all_billable(take rows: Rows) -> Rows {
  rows.delivery.review.accept("cy", day(1))
  rows
}

test "only the client gives up a complaint by marking it as a duplicate" {
  (start, is_covered) = each(
    (repeated([]), true),
    (repeated([(:fix, :agency), (:reopen(:failed), :client)]), true),
    (repeated([(:fix, :agency)], on: -4), false),
    (repeated([(:fix, :agency)], on: -5), false),
    (repeated([(:close, :client)]), false),
    (under_warranty(repeated([(:close, :client)]), 30), false),
    (all_billable(repeated([(:close, :client)])), false),
    (repeated(lowering(:minor_defect)), false),
    (repeated(lowering(:extra_work)), false),
  )
  expect broken("cy", start, rows => rows.take_step(:duplicate("r"), :client, "cy")) == ""
  expect broken("ann", start, rows => rows.take_step(:duplicate("r"), :agency, "ann"))
    == if is_covered {
      ""
    } else {
      "only the client gives up a complaint by marking it as a duplicate"
    }
}

const timed_terms = amend(none, json.decode<Change>(`
  {"review_days": 10, "price": 100, "set": {"login": {"text": "Log in",
    "target": {"at_most": {"value": 1, "unit": "s"}}, "blocking": true}}}
  `))

// These all break `timed_terms`, and go from bad to worse.
const breaches: List<Observed> = [
  :measured(Quantity { value: 2, unit: "s" }),
  :measured(Quantity { value: 3, unit: "s" }),
  :failed,
]

fn file_breach(rank: Int) -> Complaint {
  var filing = copy file(first_terms).filing
  filing.report.result = breaches[rank]
  Complaint(filing, timed_terms)
}

test "the agency only marks a defect as a duplicate of a report that's at least as bad" {
  (shown, filed, reopened) = (each(0..3), each(0..3), each(0..3))
  var start = repeated([])
  start.orders["o"] = agreed(Order(Proposal { ..draft(none).proposal, terms: timed_terms }))
  start.second_complaint = file_breach(shown)
  start.complaint = file_breach(filed)
  for rank in [reopened, 0] {
    start.take_step(:fix, :agency, "ann")
    start.take_step(:reopen(breaches[rank]), :client, "cy", terms: timed_terms)
  }

  expect broken("cy", start, rows => rows.take_step(:duplicate("r"), :client, "cy")) == ""
  expect broken("ann", start, rows => rows.take_step(:duplicate("r"), :agency, "ann"))
    == if shown >= max(filed, reopened) {
      ""
    } else {
      "the agency only marks a defect as a duplicate of a report that's at least as bad"
    }
}

// Whether Cy may make this change, if it takes him past his quota.
fn passes_quota<E>(start: Rows, make_change: fn(edit Rows) fails E) -> Bool {
  expect broken("cy", start, make_change) == ""
  var (before, after) = states(start, make_change)
  after.use_space("cy", quota_bytes + 1)
  var tx = saved_state.fake_tx("cy", day(5))
  saved_state.run_rules(before, after, edit tx)
  tx.broken_rule is none
}

test "only a client's report that ends a deadline or stops a release gets past their quota" {
  reopen = Step.reopen(:failed)
  expect passes_quota(fixed(4), rows => rows.take_step(reopen, :client, "cy"))
  expect not passes_quota(
    fixed(4),
    rows => rows.take_step(each(Step.close, :dispute), :client, "cy"),
  )

  var accepted = fixed(4)
  accepted.delivery.review.accept("cy", day(5))
  expect not passes_quota(accepted, rows => rows.take_step(reopen, :client, "cy"))

  held = under_warranty(fixed(4), 30)
  expect passes_quota(held, rows => rows.take_step(reopen, :client, "cy"))
  expect not passes_quota(held, rows => rows.take_step(:close, :client, "cy"))

  // A ruling can end a deadline too, but it isn't the client's report.
  var disputed = in_review()
  disputed.complaint = file(amend(none, Change { review_days: 10, price: 0 }))
  disputed.take_step(:dispute, :agency, "ann")
  disputed.take_step(:rule(:blocking_defect), :agency, "ann")
  expect not passes_quota(disputed, rows => rows.take_step(:rule(:blocking_defect), :client, "cy"))
}

// A delivery of a milestone, which is judged and billed by the terms in force when it was made.
import error
import ./order { Milestone }
import ./review { Approval, Hold, Review, Time }
import ./stamp { Stamp }
import ./terms { Amount, HoldbackPercent, Price, Terms, WarrantyDays }
import ./words { Prose }

// `order` has the terms, and `amount` is the part of their price that no earlier delivery has.
// `holdback` is the part of that amount which waits for a release.
// `has_used_room` is true if a client's report took away its last `due` time (see src/room.stet).
pub data Delivery {
  milestone: Text,
  order: Text,
  amount: Price,
  note: Prose,
  delivered: Stamp,
  review: Review,
  has_used_room: Bool = false,
  warranty_days: WarrantyDays = 0,
  holdback: Price = 0,
  released: Approval? = none,
} where holdback <= amount

// Returns none before acceptance, or if there's no warranty.
pub fn Delivery.warranty_until(self) -> Moment? {
  claim (result is not none) == (@review.acceptance is not none and @warranty_days > 0)
  claim if result is some(end) and @review.acceptance is some(accepted) {
    end == accepted.at() + @warranty_days * 24h
  }

  acceptance = try @review.acceptance
  if @warranty_days == 0 { none } else { acceptance.at() + @warranty_days * 24h }
}

// Fails unless its review or its warranty is running.
pub fn Delivery.require_open_to_complaints(self, now: Moment) {
  claim succeeds
    == (@review.acceptance is none
      or (@review.acceptance is some(acceptance)
        and @warranty_days > 0
        and now < acceptance.at() + @warranty_days * 24h))

  end = @warranty_until() else return @review.require_running()
  if now >= end {
    fail error.conflict("This delivery's warranty has ended.", code: "warranty_over")
  }
}

pub fn Delivery.is_holding_back(self) -> Bool { @holdback > 0 and @released is none }

pub fn Delivery.is_all_billable(self) -> Bool {
  @review.acceptance is not none and not @is_holding_back()
}

// When the holdback will be released, if nobody acts.
pub fn Delivery.release_at(self) -> Moment? {
  if not @is_holding_back() { return none }
  max(try @warranty_until(), try @review.runs_from())
}

// When the client's silence will next make something billable.
pub fn Delivery.due(self) -> Moment? { @review.deadline() else @release_at() }

// When the holdback came due, if it has by `now`. That may be before the change from `earlier`, or
// because of it. This doesn't call `release_at`, since it's what checks that function's callers.
pub fn Delivery.release_due(self, earlier: Delivery, now: Time) -> Moment? {
  // The client has had the whole warranty.
  claim if result is some(at) {
    @review.acceptance is some(accepted) and accepted.at() + @warranty_days * 24h <= at <= now
  }

  end = try @warranty_until()
  if @holdback == 0 or now < end { return none }
  if earlier.review.runs_from() is some(clear) and clear <= now { return max(end, clear) }
  if @review.runs_from() is some(clear) and clear <= now { max(end, clear) } else { none }
}

// This is the `earlier` delivery at `now`, if no sponsor has accepted or released it in between.
pub spec fn Delivery.carries_on(self, earlier: Delivery, now: Time) -> Bool {
  identical(self, Delivery {
    ..earlier,
    review: @review,
    has_used_room: @has_used_room,
    released: @released,
  })
    and @review.carries_on(earlier.review, now)
    and (earlier.released is none or @released == earlier.released)
    and @is_released_when_due(earlier, now)
}

spec fn Delivery.is_released_when_due(self, earlier: Delivery, now: Time) -> Bool {
  opaque

  if earlier.released is not none { return true }
  @released
    == if @release_due(earlier, now) is some(at) { some(Approval.by_silence(at)) } else { none }
}

// Records the acceptance and the release, if their times have come.
pub fn Delivery.advance(edit self, now: Time) {
  @review.advance(now)
  if @release_at() is some(at) and at <= now { @released = :by_silence(at) }
}

// Sets a complaint's hold. That's too late for a release that's due, and may bring one about.
pub fn Delivery.track(edit self, id: Str, hold: Hold?, now: Time) {
  claim @carries_on(old self, now)
  claim @review.holds.get(id) == hold
  claim every other: Text {
    other == id or @review.holds.get(other) == (old @review).holds.get(other)
  }

  @advance(now)
  @review.track(id, hold, now)
  @advance(now)
}

// The client's sponsor may release it at any time after acceptance, even with defects open.
pub fn Delivery.release(edit self, by: Str, now: Time) {
  claim if (old @review).acceptance is not none and (old self).is_holding_back() {
    succeeds or ((old self).release_at() is some(at) and at <= now)
  }

  claim if succeeds { @released == some(:by_sponsor(Stamp { by, at: now })) }

  @advance(now)
  if @review.acceptance is none {
    fail error.conflict("This delivery hasn't been accepted yet.", code: "not_accepted")
  }

  if not @is_holding_back() {
    fail error.conflict("Nothing is held back from this delivery.", code: "nothing_held")
  }

  @released = :by_sponsor(Stamp { by, at: now })
}

pub type Part = acceptance | holdback

// A part of a delivery's amount, and when it became billable.
pub data Line { amount: Amount, at: Moment }

// Returns none until that part is billable.
pub fn Delivery.line(self, part: Part) -> Line? {
  match part {
    :acceptance => Line { amount: Amount(@amount) - @holdback, at: try @review.acceptance?.at() }
    :holdback => Line { amount: @holdback, at: try @released?.at() }
  }
}

// The holdback comes out of the first line, and nothing is lost by that.
pub proof fn lines_add_up(delivery: Delivery) {
  claim if delivery.line(:acceptance) is some(first) {
    first.amount >= 0 and first.amount + delivery.holdback == delivery.amount
  }

  claim if delivery.line(:holdback) is some(second) {
    delivery.released is not none and second.amount == delivery.holdback
  }
}

// Returns the order whose terms the next delivery would have. `latest` is the one before it.
pub fn order_to_deliver(milestone: Milestone, latest: Delivery?) -> Text {
  claim succeeds
    == (milestone.in_force is some(id)
      and (latest is none
        or (latest is some(last) and last.review.acceptance is not none and last.order != id)))
  claim if succeeds { milestone.in_force == result }

  order_id = milestone.in_force
    else fail error.conflict("Both sponsors have to sign the requirements first.", code: "unsigned")
  if latest is some(last) {
    if last.review.acceptance is none {
      fail error.conflict("The last delivery hasn't been accepted yet.", code: "in_review")
    }

    if last.order == order_id {
      fail error.conflict("All that was signed has been delivered.", code: "nothing_to_deliver")
    }
  }

  order_id
}

// Returns what's still to be billed under these terms, and counts it as delivered.
pub fn charge(edit milestone: Milestone, terms: Terms) -> Price {
  claim old milestone.delivered_price + result == terms.price
  claim identical(milestone, Milestone { ..old milestone, delivered_price: terms.price })

  amount = Price.of(terms.price - milestone.delivered_price)
    else panic("no order takes the price below what's delivered")
  milestone.delivered_price = terms.price
  amount
}

pub fn holdback_of(amount: Price, percent: HoldbackPercent) -> Price {
  claim result.units == amount.units * percent / 100

  Price(Amount(amount).mul_div(percent, 100, :down) else panic("it's at most half of the amount"))
}

// Only a milestone can be unsigned or in progress.
pub type Status = unsigned | in_progress | in_review | paused | accepted

pub fn Delivery.status(self, now: Moment) -> Status {
  if @review.acceptance is not none { return :accepted }
  if @review.is_paused(now) { :paused } else { :in_review }
}

// A milestone is accepted once everything that's signed for it is.
pub fn milestone_status(milestone: Milestone, latest: Delivery?, now: Moment) -> Status {
  in_force = milestone.in_force else return :unsigned
  last = latest else return :in_progress
  status = last.status(now)
  if status is :accepted and last.order != in_force { :in_progress } else { status }
}

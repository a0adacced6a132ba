// The clock of one delivery's review. It runs whenever no blocking defect is open, and the delivery
// is accepted once it has run for the whole period. The defects are still tracked after that, since
// they also delay the release of a holdback.
import error
import server/store
import ./stamp { Stamp }

// Any time that a server's clock can show.
pub type Time = Moment where -(1 << 58) <= it.micros() <= 1 << 58

pub type Period = Duration where 0s < it <= 8760h

// A blocking defect holds the clock. Once the agency reports a fix, the client has one whole period
// to try it, and then the hold lapses.
pub type Hold = open | fixed(Time)

// How a delivery was accepted, or its holdback released: by the client's silence or their sponsor.
pub type Approval = by_silence(Moment) | by_sponsor(Stamp)

pub fn Approval.at(self) -> Moment {
  match self {
    :by_silence(at) => at
    :by_sponsor(stamp) => stamp.at
  }
}

// The clock had run for `counted` at `as_of`, which is when the holds last changed. They're kept by
// their complaint's id.
pub type Review {
  pub readonly period: Period,
  pub readonly holds: Map<Text, Hold> = Map(),
  counted: Duration = 0s,
  as_of: Time,
  pub readonly acceptance: Approval? = none,
}
  claim 0s <= @counted < @period

pub Review is store.Row
pub Review is Equal

pub fn Review.new(period: Period, now: Time) -> Review {
  claim result.counted_by(now) == 0s and result.deadline() == now + period
  claim result.acceptance is none

  Review { period, as_of: now }
}

spec fn Review.is_held_at(self, moment: Moment) -> Bool {
  any _, hold in @holds {
    hold is :open or (hold is :fixed(at) and moment < at + @period)
  }
}

// When nothing holds the clock any more, if nobody acts. Returns none if it waits for a fix.
pub fn Review.runs_from(self) -> Moment? {
  claim (result is none) == any _, hold in @holds { hold is :open }
  claim if result is some(start) {
    @as_of <= start <= Moment.from_seconds(300_000_000_000)
      and not @is_held_at(start)
      and (start == @as_of
        or any _, hold in @holds { hold is :fixed(at) and start == at + @period })
  }

  var start: Moment = @as_of
  for _, hold in @holds {
    :fixed(at) = hold else return none
    start = max(start, at + @period)
  }

  start
}

pub fn Review.is_paused(self, now: Moment) -> Bool {
  claim if now >= @as_of { result == @is_held_at(now) }

  start = @runs_from() else return true
  start > max(now, @as_of)
}

// How long the clock will have run by then, if nobody acts.
pub fn Review.counted_by(self, moment: Moment) -> Duration {
  start = @runs_from() else return @counted
  min(@counted + max(moment - start, 0s), @period)
}

// When silence will accept the delivery, if nobody acts.
pub fn Review.deadline(self) -> Moment? {
  if @acceptance is not none { return none }
  try @runs_from() + (@period - @counted)
}

// The clock keeps time while no blocking defect is open, and stands still while one is.
pub proof fn counts_only_free_time(review: Review, from: Time, to: Time) {
  require review.as_of <= from <= to
  claim review.counted_by(to) - review.counted_by(from) <= to - from
  claim if review.is_held_at(to) { review.counted_by(to) == review.counted_by(from) }
  claim if not review.is_held_at(from) {
    review.counted_by(to) == min(review.counted_by(from) + (to - from), review.period)
  }
}

// Records the acceptance, if the period has run out.
pub fn Review.advance(edit self, now: Time) {
  claim identical(self, Review { ..old self, acceptance: @acceptance })
  claim @runs_from() == (old self).runs_from()
  claim if old @acceptance is not none {
    @acceptance == old @acceptance
  } else if (old self).counted_by(now) < @period {
    @acceptance is none
  } else {
    @acceptance is some(:by_silence(at))
      and at <= now
      and (old self).counted_by(at) == @period
      and not @is_held_at(at)
  }

  if @deadline() is some(deadline) and deadline <= now { @acceptance = :by_silence(deadline) }
}

// This is the `earlier` review at `now`, if no sponsor has accepted it in between.
pub spec fn Review.carries_on(self, earlier: Review, now: Time) -> Bool {
  opaque

  if @period != earlier.period { return false }
  if earlier.acceptance is not none { return @acceptance == earlier.acceptance }
  match @acceptance {
    none => @counted_by(now) == earlier.counted_by(now) and @counted_by(now) < @period
    some(:by_silence(at)) => earlier.deadline() == at and at <= now
    some(:by_sponsor(_)) => false
  }
}

// Sets a complaint's hold on the clock, which is none unless it's an open blocking defect.
pub fn Review.track(edit self, id: Str, hold: Hold?, now: Time) {
  // No time is gained or lost, and only this complaint's hold changes.
  claim @carries_on(old self, now)
  claim @holds.get(id) == hold
  claim every other: Text { other == id or @holds.get(other) == (old @holds).get(other) }

  // A hold ends when it's taken off. Any later would stop the clock with nothing holding it.
  claim @as_of == if (old @holds).get(id) == hold { old @as_of } else { max(now, old @as_of) }

  // This neither brings an acceptance about, nor undoes one that's due.
  claim if old @acceptance is not none { @acceptance == old @acceptance }
  claim if old @acceptance is none {
    (@acceptance is none) == ((old self).counted_by(now) < @period)
  }

  // A complaint with no hold can only bring the deadline closer.
  claim if hold is none and @acceptance is none and (old self).deadline() is some(was) {
    @deadline() is some(deadline) and deadline <= was and (deadline == was or (old @holds).has(id))
  }

  @advance(now)
  if @holds.get(id) == hold { return }

  // If the machine's clock has been set back, time that was already counted isn't counted again.
  moment = max(now, @as_of)
  if @acceptance is none { @counted = @counted_by(moment) }
  @as_of = moment
  if hold is some(held) { @holds[id] = held } else { _ = @holds.swap_remove(id) }
}

// The client's sponsor may accept at any time, even with defects open.
pub fn Review.accept(edit self, by: Str, now: Time) {
  claim if old @acceptance is not none { fails and identical(self, old self) }
  claim identical(self, Review { ..old self, acceptance: @acceptance })

  @advance(now)
  @require_running()
  @acceptance = :by_sponsor(Stamp { by, at: now })
}

pub fn Review.require_running(self) {
  if @acceptance is not none {
    fail error.conflict("This delivery has been accepted.", code: "accepted")
  }
}

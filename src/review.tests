fn hour(n: Int) -> Time {
  Time.of(Moment.epoch() + n * 1h) else panic("the tests stay close to 1970")
}

test "the clock resumes where it paused, once the last hold is gone" {
  var review = Review(10h, hour(0))
  review.track("a", :open, hour(3))
  review.track("b", :open, hour(4))
  review.track("a", none, hour(50))
  expect review.deadline() is none
  review.track("b", none, hour(100))
  expect review.deadline() == hour(107)

  review.advance(hour(106))
  expect review.acceptance is none
  review.advance(hour(500))
  expect review.acceptance == :by_silence(hour(107))
}

test "a defect at the very deadline is too late" {
  var review = Review(10h, hour(0))
  review.track("a", :open, hour(10))
  expect review.acceptance == :by_silence(hour(10))
}

test "setting the machine's clock back doesn't count an hour twice" {
  var review = Review(10h, hour(100))
  review.track("a", :open, hour(104))
  review.track("a", none, hour(90))
  expect review.deadline() == hour(110)
}

test "a hold after acceptance is tracked, and doesn't start the review again" {
  var review = Review(10h, hour(0))
  review.track("a", :open, hour(20))
  expect review.runs_from() is none
  review.track("a", :fixed(hour(30)), hour(30))
  expect review.runs_from() == hour(40)
  review.track("a", none, hour(35))
  expect review.runs_from() == hour(35)
  expect review.acceptance == :by_silence(hour(10)) and review.deadline() is none
}

type Defect = Int where 0 <= it < 3
type Step = pass_an_hour | open(Defect) | report_fix(Defect) | close(Defect)

// The model ticks hour by hour, and gives each open defect the hours that it has left, if it's
// fixed.
test "silence accepts after exactly the period's hours with no defect open" (steps: List<Step>) {
  period = each(1, 2, 5)
  var review = Review(Period.of(period * 1h) else panic("it's short"), hour(0))
  var now = 0, free_hours = 0, open = Map<Int, Int?>(), accepted_at: Int? = none
  for step in steps + List.filled(12, Step.pass_an_hour) {
    match step {
      :pass_an_hour => {
        if open.is_empty() { free_hours += 1 }
        now += 1
        for defect in open.keys() {
          open[defect] = (open.get(defect) else none).map(left => left - 1)
        }

        open.retain((_, left) => left != 0)
        if free_hours == period and accepted_at is none { accepted_at = now }
      }
      :open(defect) => {
        open[defect] = none
        review.track("{defect}", :open, hour(now))
      }
      :report_fix(defect) => {
        open[defect] = period
        review.track("{defect}", :fixed(hour(now)), hour(now))
      }
      :close(defect) => {
        _ = open.swap_remove(defect)
        review.track("{defect}", none, hour(now))
      }
    }

    var seen = copy review
    seen.advance(hour(now))
    expect seen.acceptance == accepted_at.map(at => Approval.by_silence(hour(at)))
    if accepted_at is none { expect review.is_paused(hour(now)) == not open.is_empty() }
  }
}

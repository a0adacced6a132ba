fn day(n: Int) -> Time {
  Time.of(Moment.epoch() + n * 24h) else panic("the tests stay close to 1970")
}

// It's delivered on day 0, and has 3 review days.
fn delivered(warranty_days: WarrantyDays) -> Delivery {
  Delivery {
    milestone: "m",
    order: "o",
    amount: 100,
    note: "Build",
    delivered: Stamp { by: "ann", at: day(0) },
    review: Review(72h, day(0)),
    warranty_days,
    holdback: 10,
  }
}

expect holdback_of(333.39, 10) == 33.33
expect holdback_of(0.09, 10) == 0
expect holdback_of(1_000_000_000_000, 50) == 500_000_000_000

test "a defect at the warranty's very end is too late, even if no job has run" {
  var delivery = delivered(30)
  delivery.track("a", :open, day(33))
  expect delivery.released == :by_silence(day(33))
  delivery.require_open_to_complaints(day(33) - 1us)
  expect delivery.require_open_to_complaints(day(33)) fails error.Error(e)
    and e.code == "warranty_over"
}

test "a sponsor can't put their name on a release that's due, even if no job has run" {
  var delivery = delivered(30)
  expect delivery.release("cy", day(33)) fails error.Error(e) and e.code == "nothing_held"
}

type Defect = Int where 0 <= it < 3
type Step = pass_a_day | accept | open(Defect) | report_fix(Defect) | close(Defect)

// The model ticks day by day, and gives each open defect the days that it has left, if it's fixed.
// No job runs, as if the server were always behind.
test "a holdback is released at the first moment after its warranty with no defect open" (
  steps: List<Step>,
) {
  warranty_days = each(WarrantyDays(1), 2, 7)
  var delivery = delivered(warranty_days), open = Map<Int, Int?>()
  var now = 0, free_days = 0, accepted_on: Int? = none, released_on: Int? = none
  for step in steps + List.filled(14, Step.pass_a_day) {
    match step {
      :pass_a_day => {
        if open.is_empty() { free_days += 1 }
        now += 1
        for defect in open.keys() {
          open[defect] = (open.get(defect) else none).map(left => left - 1)
        }

        open.retain((_, left) => left != 0)
        if free_days == 3 and accepted_on is none { accepted_on = now }
      }
      :accept => if accepted_on is none {
        accepted_on = now
        delivery.review.accept("cy", day(now))
      }
      :open(defect) => {
        open[defect] = none
        delivery.track("{defect}", :open, day(now))
      }
      :report_fix(defect) => {
        open[defect] = 3
        delivery.track("{defect}", :fixed(day(now)), day(now))
      }
      :close(defect) => {
        _ = open.swap_remove(defect)
        delivery.track("{defect}", none, day(now))
      }
    }

    is_over = accepted_on is some(start) and now >= start + warranty_days
    if is_over and open.is_empty() and released_on is none { released_on = now }

    var seen = copy delivery
    seen.advance(day(now))
    expect seen.released == released_on.map(on => Approval.by_silence(day(on)))
    expect seen.release_at()
      == if accepted_on is some(start)
          and released_on is none
          and open.all((_, left) => left is not none) {
            some(
              day(
                max(start + warranty_days, now + (open.filter_map((_, left) => left).max() else 0))
              )
            )
          } else {
            none
          }
  }
}

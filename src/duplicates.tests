// Marking a complaint as a duplicate of another.
import server/scenarios { start }
import ./judging { Verdict }
import ./requests {
  ChangeBody, Requirement, android_crash, at_least, at_most, failed_again, failed_login,
  failed_search, first_order, id_of, measured, no_logo, note, order_for, order_of, report_of,
  retest, ruling, search_took, warranty_change, warranty_order,
}
import ./scenes {
  Launch, accepted_launch, created, is_refused, log_in, mark, new_deal, new_launch, sign_up,
  time_at, with_server,
}

fn Launch.file(self, body: Str) -> Text { created("complaints", @report(body)) }

// What's shown of a complaint, with its history.
fn Launch.snapshot(self, complaint: Str) -> (Text, Text) {
  (@tess.get(complaint).body, @tess.get("{complaint}/history").body)
}

// Whether the agency's sponsor gets this refusal, and it changes nothing.
fn Launch.refuses(self, repeat: Str, original: Str, code: Str) -> Bool {
  before = (@snapshot(repeat), @shown().json_at("deadline"), @day_shown("release_at"))
  status = if code == "unknown_complaint" { 400 } else { 409 }
  is_refused(mark(@deal.agency, repeat, original), status, code)
    and before == (@snapshot(repeat), @shown().json_at("deadline"), @day_shown("release_at"))
}

test "only the original of a duplicate has to be dealt with" with scenarios {
  with_server(() => {
    var launch = new_launch(warranty_order)
    _ = launch.deal.hire(launch.deal.agency, "dev")
    launch.go_to(1)
    first = launch.file(failed_login("iPhone 15"))
    launch.go_to(2)
    repeat = launch.deal.complain(launch.delivery, failed_login("iphone-15"))
    launch.go_to(3)
    (untouched, report) = (launch.snapshot(first), launch.tess.get(repeat).json_at("report"))
    marked = mark(log_in("dev"), repeat, first)
    expect marked.status() == 200
    restarts = each(false, true)
    if restarts { start([]) }

    expect launch.tess.get(repeat).body == marked.body
    expect marked.text_at("status") == "duplicate"
      and marked.text_at("duplicate_of") == id_of(first)
    expect marked.text_at("verdict") == "blocking_defect" and marked.json_at("report") == report
    history = launch.tess.get("{repeat}/history")
    expect history.int_at("items.size") == 1
    expect history.text_at("items.0.step.duplicate") == id_of(first)
    expect history.text_at("items.0.note") == "The same again"
    expect history.text_at("items.0.taken.by") == "dev"
    expect launch.day(3) <= time_at(history, "items.0.taken.at") < launch.day(3) + 2m

    expect launch.snapshot(first) == untouched and launch.deal.status(first) == "open"
    expect launch.tess.get(first).json_at("duplicate_of") == "null"
    expect launch.deal.status(launch.delivery) == "paused"

    launch.go_to(4)
    expect launch.deal.agency.post("{first}/fix", note("Done")).status() == 200
    launch.go_to(5)
    expect launch.tess.post("{first}/close", note("It works")).status() == 200
    if restarts { start([]) }
    expect (time_at(launch.shown(), "deadline") - launch.day(14)).seconds().abs() < 60
  })
}

test "a holdback waits for the original's fix, and not for its duplicate" with scenarios {
  with_server(() => {
    var launch = accepted_launch(warranty_order)
    launch.go_to(30)
    repeat = launch.file(search_took(450))
    original = launch.deal.complain(launch.delivery, search_took(600))
    expect launch.refuses(original, repeat, "not_covered")
    expect mark(launch.deal.agency, repeat, original).status() == 200
    expect launch.day_shown("release_at") is none

    launch.go_to(35)
    expect launch.deal.agency.post("{original}/fix", note("Done")).status() == 200
    expect launch.day_shown("release_at") == 45
    launch.go_to(46)
    expect launch.lines() == ["acceptance 8100.00 on day 2", "holdback 900.00 on day 45"]
  })
}

test "a duplicate takes no further step, and still names an original that's marked later"
    with scenarios {
  with_server(() => {
    var launch = new_launch(warranty_order)
    launch.go_to(1)
    (tess, ann) = (launch.tess, launch.deal.agency)
    (a, b, c) = (launch.file(no_logo), launch.file(no_logo), launch.file(no_logo))
    expect mark(tess, a, b).status() == 200
    marked = launch.snapshot(a)
    expect mark(tess, b, c).status() == 200
    expect tess.get(a).text_at("duplicate_of") == id_of(b)
    expect is_refused(mark(tess, c, a), 409, "not_a_repeat")

    steps = [
      ann.post("{a}/fix", note("Done")),
      tess.post("{a}/reopen", retest(400)),
      tess.post("{a}/close", note("Fine")),
      tess.post("{a}/dispute", note("Why")),
      ann.post("{a}/rule", ruling("extra_work")),
      mark(tess, a, c),
      ann.post("{launch.milestone}/orders", order_for(a)),
    ]
    for reply in steps { expect is_refused(reply, 409, "duplicate") }
    expect launch.snapshot(a) == marked
    expect tess.get("{launch.delivery}/complaints").int_at("items.size") == 3
    expect time_at(launch.shown(), "deadline") == launch.day(10)
  })
}

test "a duplicate isn't charged for, even by an order that was drafted earlier" with scenarios {
  with_server(() => {
    launch = new_launch(warranty_order)
    (deal, milestone) = (launch.deal, launch.milestone)
    (first, repeat) = (launch.file(android_crash), launch.file(android_crash))
    (order, unsigned) =
      (deal.draft(milestone, order_for(repeat, 500)), deal.draft(milestone, order_for(repeat, 500)))
    expect deal.agency.post("{order}/sign", "").status() == 200
    expect mark(launch.tess, repeat, first).status() == 200

    for draft in [order, unsigned] {
      expect is_refused(deal.client.post("{draft}/sign", ""), 409, "duplicate")
    }

    expect is_refused(
      deal.agency.post("{milestone}/orders", order_for(repeat, 500)),
      409,
      "duplicate",
    )
    expect deal.status(order) == "proposed"
    expect deal.client.post("{order}/decline", "").text_at("status") == "declined"

    _ = deal.agree(milestone, order_for(first, 500))
    in_force = deal.client.get(milestone).text_at("order_in_force")
    expect deal.client.get("/orders/{in_force}").json_at("terms.price") == "9500.00"
  })
}

test "an original has to be another complaint with the same delivery, requirement and device"
    with scenarios {
  with_server(() => {
    launch = new_launch(warranty_order)
    a = launch.file(no_logo)
    b = launch.file(report_of("logo", device: "Pixel 8"))
    c = launch.file(failed_login("iPhone 15"))
    d = launch.file(report_of("search", device: "iPhone 15"))
    e = launch.deal.complain(launch.deal.new_delivery("Other").1, no_logo)
    for (repeat, original) in [(a, a), (a, b), (a, e), (c, d)] {
      expect launch.refuses(repeat, original, "not_a_repeat")
    }

    bank = new_deal("bank")
    foreign = bank.complain(bank.new_delivery().1, no_logo)
    for unknown in [foreign, "made-up", "", "x".repeat(60_000)] {
      expect launch.refuses(a, unknown, "unknown_complaint")
      expect mark(launch.tess, a, unknown).body == mark(launch.tess, a, foreign).body
    }

    for outsider in [bank.agency, sign_up("eve")] {
      expect mark(outsider, a, foreign).status() == 404
    }

    for complaint in [a, b, c, d, e] {
      expect launch.deal.status(complaint) == "open"
      expect launch.tess.get("{complaint}/history").int_at("items.size") == 0
    }
  })
}

test "only an open and undisputed complaint is marked, and the first refusal that fits is given"
    with scenarios {
  with_server(() => {
    launch = new_launch(warranty_order)
    (tess, ann) = (launch.tess, launch.deal.agency)
    (a, b, c, d) =
      (launch.file(no_logo), launch.file(no_logo), launch.file(no_logo), launch.file(no_logo))
    expect ann.post("{b}/fix", note("Done")).status() == 200
    expect tess.post("{c}/close", note("Fine")).status() == 200
    expect ann.post("{d}/dispute", note("Why")).status() == 200
    (e, f) = (launch.file(android_crash), launch.file(android_crash))
    _ = launch.deal.agree(launch.milestone, order_for(f))

    for (repeat, code) in [(b, "not_open"), (c, "not_open"), (d, "disputed"), (f, "ordered")] {
      for original in [a, e, repeat] { expect launch.refuses(repeat, original, code) }
      expect launch.refuses(repeat, "made-up", "unknown_complaint")
    }

    expect ann.post("{b}/dispute", note("Why")).status() == 200
    expect launch.refuses(b, a, "not_open")

    // None of that stops a complaint from being the client's original. The agency's has to be open.
    expect mark(ann, launch.file(no_logo), d).status() == 200
    for (repeat, original) in [(launch.file(no_logo), b), (launch.file(no_logo), c), (e, f)] {
      expect launch.refuses(repeat, original, "not_covered")
      expect mark(tess, repeat, original).status() == 200
    }
  })
}

// A slow search that the sponsors have given this verdict.
fn Launch.file_as(self, verdict: Verdict) -> Text {
  complaint = @deal.complain(@delivery, search_took(450))
  @deal.settle(complaint, verdict.name)
  complaint
}

test "the agency can't make a defect milder by marking it, but the client may give it up"
    with scenarios {
  with_server(() => {
    launch = new_launch(warranty_order)
    verdicts = (each(Verdict.all), each(Verdict.all))
    (repeat, original) = (launch.file_as(verdicts.0), launch.file_as(verdicts.1))
    if verdicts is (:blocking_defect, :minor_defect)
        | (:blocking_defect | :minor_defect, :extra_work) {
      expect launch.refuses(repeat, original, "not_covered")
      expect mark(launch.tess, repeat, original).status() == 200
    } else {
      expect mark(launch.deal.agency, repeat, original).status() == 200
    }

    expect launch.deal.verdict(repeat) == verdicts.0.name
  })
}

test "a result that meets the terms can't stand in for one that misses them" with scenarios {
  with_server(() => {
    launch = new_launch(warranty_order)
    (fast, slow) = (launch.file(search_took(250)), launch.file(search_took(450)))
    expect launch.refuses(slow, fast, "not_covered")
    expect mark(launch.deal.agency, fast, slow).status() == 200
    expect not launch.deal.has_deadline(launch.delivery)
  })
}

test "the agency can't stretch the client's ruling on one complaint to another" with scenarios {
  with_server(() => {
    launch = new_launch(warranty_order)
    (original, repeat) = (launch.file(search_took(301)), launch.file(search_took(301)))
    expect launch.deal.agency.post("{original}/dispute", note("That's close")).status() == 200
    expect launch.deal.client.post("{original}/rule", ruling("minor_defect")).status() == 200
    expect launch.refuses(repeat, original, "not_covered")

    expect launch.deal.client.post("{original}/rule", ruling("blocking_defect")).status() == 200
    expect mark(launch.deal.agency, repeat, original).status() == 200
  })
}

test "the agency can't trade a defect that only the sponsors made for one that the terms limit"
    with scenarios {
  with_server(() => {
    launch = new_launch(warranty_order)
    (raised, slow) = (launch.file(search_took(290)), launch.file(search_took(450)))
    launch.deal.settle(raised, "blocking_defect")
    expect launch.refuses(raised, slow, "not_covered")
    expect launch.refuses(slow, raised, "not_covered")

    also_raised = launch.file(search_took(295))
    launch.deal.settle(also_raised, "blocking_defect")
    expect mark(launch.deal.agency, raised, also_raised).status() == 200
  })
}

test "a lowered complaint still binds once it's a duplicate" with scenarios {
  with_server(() => {
    launch = new_launch(warranty_order)
    original = launch.file(search_took(450))
    expect mark(launch.tess, launch.file_as(:extra_work), original).status() == 200
    expect is_refused(launch.report(search_took(450)), 409, "already_ruled")
  })
}

// A delivery whose review is running, or whose holdback is waiting for its warranty.
fn waiting_launch() -> Launch {
  launch = new_launch(warranty_order)
  if each(false, true) { _ = launch.accept() }
  launch
}

fn Launch.is_held_up(self) -> Bool {
  @day_shown("deadline") is none and @day_shown("release_at") is none and @lines().size < 2
}

fn Launch.fix(self, complaint: Str) {
  expect @deal.agency.post("{complaint}/fix", note("Done")).status() == 200
}

test "the agency can't end a blocking defect by marking it as a duplicate of a closed one"
    with scenarios {
  with_server(() => {
    var launch = waiting_launch()
    (original, repeat) = (launch.file(search_took(450)), launch.file(search_took(450)))
    if each(false, true) {
      launch.fix(original)
    } else {
      expect launch.tess.post("{original}/close", note("We have another")).status() == 200
    }

    launch.go_to(each(10, 40))
    expect launch.refuses(repeat, original, "not_covered") and launch.is_held_up()
    expect mark(launch.tess, repeat, original).status() == 200 and not launch.is_held_up()
  })
}

test "a fix covers no other report, old or new, and the agency can mark one once it's reopened"
    with scenarios {
  with_server(() => {
    launch = waiting_launch()
    slow = search_took(450)
    (original, early, reopened) = (launch.file(slow), launch.file(slow), launch.file(slow))
    for defect in [reopened, original] { launch.fix(defect) }
    expect launch.tess.post("{reopened}/reopen", retest(400)).status() == 200
    repeats = [early, reopened, launch.file(slow)]
    if each(false, true) { start([]) }
    for repeat in repeats {
      expect launch.refuses(repeat, original, "not_covered") and launch.is_held_up()
    }

    expect launch.tess.post("{original}/reopen", retest(400)).status() == 200
    for repeat in repeats {
      expect mark(launch.deal.agency, repeat, original).status() == 200 and launch.is_held_up()
    }
  })
}

test "the agency can't end a blocking defect once its holdback is released either" with scenarios {
  with_server(() => {
    launch = new_launch(warranty_order)
    (original, repeat) = (launch.file(search_took(450)), launch.file(search_took(450)))
    expect launch.tess.post("{original}/close", note("Fine")).status() == 200
    _ = launch.accept()
    expect launch.deal.client.post("{launch.delivery}/release", "").status() == 200
    expect launch.refuses(repeat, original, "not_covered")
  })
}

test "the agency can't end a complaint by marking it, even if no money is waiting" with scenarios {
  with_server(() => {
    launch = new_launch(first_order)
    dev = launch.deal.hire(launch.deal.agency, "dev")
    report = each(failed_login("iPhone 15"), no_logo, report_of(none))
    original = launch.file(report)
    expect launch.tess.post("{original}/close", note("It works")).status() == 200
    repeat = launch.file(report)
    _ = launch.accept()

    expect is_refused(mark(dev, repeat, original), 409, "not_covered")
    expect launch.deal.status(repeat) == "open"
    expect launch.tess.get("{repeat}/history").int_at("items.size") == 0
    expect mark(launch.tess, repeat, original).status() == 200
  })
}

test "the agency can't release a holdback by a marking, just before the original's fix lapses"
    with scenarios {
  with_server(() => {
    var launch = accepted_launch(warranty_order)
    launch.go_to(30)
    (original, repeat) = (launch.file(failed_search), launch.file(failed_search))
    launch.go_to(31)
    launch.fix(original)

    launch.go_to(40)
    expect launch.refuses(repeat, original, "not_covered")
    expect launch.day_shown("release_at") is none
    launch.fix(repeat)
    expect launch.day_shown("release_at") == 50
  })
}

test "a ruling on a near miss doesn't end a crash" with scenarios {
  with_server(() => {
    var launch = new_launch(warranty_order)
    launch.go_to(1)
    (near_miss, crash) = (launch.file(search_took(301)), launch.file(failed_search))
    (slow, as_slow) = (launch.file(search_took(450)), launch.file(search_took(450)))
    for worse in [crash, slow] { expect launch.refuses(worse, near_miss, "not_covered") }
    for (repeat, original) in [(as_slow, slow), (slow, crash)] {
      expect mark(launch.deal.agency, repeat, original).status() == 200
    }

    expect launch.deal.agency.post("{near_miss}/dispute", note("That's 1 ms")).status() == 200
    for sponsor in [launch.deal.agency, launch.deal.client] {
      expect sponsor.post("{near_miss}/rule", ruling("extra_work")).status() == 200
    }

    launch.go_to(11)
    expect launch.deal.status(crash) == "open" and launch.deal.status(launch.delivery) == "paused"
    expect launch.lines().is_empty()
  })
}

fn scrolled_at(fps: Int) -> Text { report_of("scroll", measured("{fps}", "fps")) }

test "under a lower limit, the lower result is the worse" with scenarios {
  with_server(() => {
    smooth = Requirement { target: at_least("60", "fps") }
    launch = new_launch(order_of(warranty_change.setting("scroll", smooth)))
    (jerky, smoother) = (launch.file(scrolled_at(30)), launch.file(scrolled_at(50)))

    // It's the delivery's own terms that count, and not those that are signed later.
    turned = Requirement { target: at_most("60", "fps") }
    if each(false, true) {
      _ = launch.deal.agree(launch.milestone, order_of(ChangeBody {}.setting("scroll", turned)))
    }

    expect launch.refuses(jerky, smoother, "not_covered")
    expect mark(launch.deal.agency, smoother, jerky).status() == 200
  })
}

fn Launch.fix_and_reopen(self, complaint: Str, retest_body: Str) {
  @fix(complaint)
  expect @tess.post("{complaint}/reopen", retest_body).status() == 200
}

test "each of a defect's reopenings counts, and none of its original's" with scenarios {
  with_server(() => {
    launch = new_launch(warranty_order)
    (original, repeat) = (launch.file(search_took(450)), launch.file(search_took(400)))
    launch.fix_and_reopen(repeat, each(copy failed_again, retest(451)))
    if each(false, true) {
      launch.fix_and_reopen(repeat, retest(400))
      launch.fix_and_reopen(original, failed_again)
      start([])
    }

    expect launch.refuses(repeat, original, "not_covered")
    expect mark(launch.tess, repeat, original).status() == 200
  })
}

test "results that the terms don't rank have to be equal, but only for a defect" with scenarios {
  with_server(() => {
    launch = new_launch(warranty_order)

    // The terms set no limit on these, so only the sponsors can make them defects.
    subject: Text? = each(some("logo"), some("unsigned"), none)
    others = [measured("449"), measured("451"), measured("450", "s")].map(
      result => report_of(subject, result)
    )
    original = launch.file(report_of(subject, measured("450")))
    launch.deal.settle(original, "minor_defect")
    for report in others[..] + [report_of(subject, measured("450.0"))] {
      expect mark(launch.deal.agency, launch.file(report), original).status() == 200

      defect = launch.file(report)
      launch.deal.settle(defect, "minor_defect")
      if others.has(report) {
        expect launch.refuses(defect, original, "not_covered")
      } else {
        expect mark(launch.deal.agency, defect, original).status() == 200
      }
    }
  })
}

// Marking a complaint as a duplicate of another.
import server/scenarios { start }
import ./judging { Verdict }
import ./requests {
  ChangeBody, Requirement, android_crash, at_least, at_most, failed_again, failed_login,
  failed_search, id_of, measured, no_logo, note, order_for, order_of, report_of, retest, ruling,
  search_took, warranty_change, warranty_order,
}
import ./scenes {
  Deal, complain, day, is_refused, log_in, mark, new_deal, sign_up, time_at, with_server,
}

// What's shown of a complaint, with its history.
fn Deal.snapshot(self, complaint: Str) -> (Text, Text) {
  (@tester.get(complaint).body, @tester.get("{complaint}/history").body)
}

// Whether the agency's sponsor gets this refusal, and it changes neither the repeat nor when its
// delivery is due.
fn Deal.refuses(self, repeat: Str, original: Str, code: Str) -> Bool {
  delivery = "/deliveries/{@tester.get(repeat).text_at("delivery")}"
  before = (@snapshot(repeat), @due_times(delivery))
  status = if code == "unknown_complaint" { 400 } else { 409 }
  is_refused(mark(@agency, repeat, original), status, code)
    and before == (@snapshot(repeat), @due_times(delivery))
}

fn Deal.due_times(self, delivery: Str) -> (Text, Text) {
  shown = @agency.get(delivery)
  (shown.json_at("deadline"), shown.json_at("release_at"))
}

test "only the original of a duplicate has to be dealt with" with scenarios {
  with_server(() => {
    var deal = new_deal()
    (_, delivery) = deal.new_delivery(warranty_order)
    delivered = deal.delivered_at(delivery)
    _ = deal.hire(deal.agency, "dev")
    deal.go_to(1)
    first = complain(deal.tester, delivery, failed_login("iPhone 15"))
    deal.go_to(2)
    repeat = complain(deal.client, delivery, failed_login("iphone-15"))
    deal.go_to(3)
    (untouched, report) = (deal.snapshot(first), deal.tester.get(repeat).json_at("report"))
    marked = mark(log_in("dev"), repeat, first)
    expect marked.status() == 200
    restarts = each(false, true)
    if restarts { start([]) }

    expect deal.tester.get(repeat).body == marked.body
    expect marked.text_at("status") == "duplicate"
      and marked.text_at("duplicate_of") == id_of(first)
    expect marked.text_at("verdict") == "blocking_defect" and marked.json_at("report") == report
    history = deal.tester.get("{repeat}/history")
    expect history.int_at("items.size") == 1
    expect history.text_at("items.0.step.duplicate") == id_of(first)
    expect history.text_at("items.0.note") == "The same again"
    expect history.text_at("items.0.taken.by") == "dev"
    expect delivered + 3 * day <= time_at(history, "items.0.taken.at") < delivered + 3 * day + 2m

    expect deal.snapshot(first) == untouched and deal.status(first) == "open"
    expect deal.tester.get(first).json_at("duplicate_of") == "null"
    expect deal.status(delivery) == "paused"

    deal.go_to(4)
    deal.fix(first)
    deal.go_to(5)
    expect deal.tester.post("{first}/close", note("It works")).status() == 200
    if restarts { start([]) }
    deadline = time_at(deal.agency.get(delivery), "deadline")
    expect (deadline - (delivered + 14 * day)).seconds().abs() < 60
  })
}

test "a holdback waits for the original's fix, and not for its duplicate" with scenarios {
  with_server(() => {
    var deal = new_deal()
    (_, delivery) = deal.accepted_delivery(warranty_order)
    deal.go_to(30)
    repeat = complain(deal.tester, delivery, search_took(450))
    original = complain(deal.client, delivery, search_took(600))
    expect deal.refuses(original, repeat, "not_covered")
    expect mark(deal.agency, repeat, original).status() == 200
    expect deal.day_shown(delivery, "release_at") is none

    deal.go_to(35)
    deal.fix(original)
    expect deal.day_shown(delivery, "release_at") == 45
    deal.go_to(46)
    expect deal.lines() == ["acceptance 8100.00 on day 2", "holdback 900.00 on day 45"]
  })
}

test "a duplicate takes no further step, and still names an original that's marked later"
    with scenarios {
  with_server(() => {
    var deal = new_deal()
    (milestone, delivery) = deal.new_delivery(warranty_order)
    delivered = deal.delivered_at(delivery)
    deal.go_to(1)
    (tess, ann) = (deal.tester, deal.agency)
    a = complain(tess, delivery, no_logo)
    b = complain(tess, delivery, no_logo)
    c = complain(tess, delivery, no_logo)
    expect mark(tess, a, b).status() == 200
    marked = deal.snapshot(a)
    expect mark(tess, b, c).status() == 200
    expect tess.get(a).text_at("duplicate_of") == id_of(b)
    expect is_refused(mark(tess, c, a), 409, "not_a_repeat")

    steps = [
      ann.post("{a}/fix", note("Done")),
      tess.post("{a}/reopen", retest(400)),
      tess.post("{a}/close", note("Fine")),
      tess.post("{a}/dispute", note("Why")),
      ann.post("{a}/rule", ruling("extra_work")),
      mark(tess, a, c),
      ann.post("{milestone}/orders", order_for(a)),
    ]
    for reply in steps { expect is_refused(reply, 409, "duplicate") }
    expect deal.snapshot(a) == marked
    expect tess.get("{delivery}/complaints").int_at("items.size") == 3
    expect time_at(deal.agency.get(delivery), "deadline") == delivered + 10 * day
  })
}

test "a duplicate isn't charged for, even by an order that was drafted earlier" with scenarios {
  with_server(() => {
    deal = new_deal()
    (milestone, delivery) = deal.new_delivery(warranty_order)
    first = complain(deal.tester, delivery, android_crash)
    repeat = complain(deal.tester, delivery, android_crash)
    (order, unsigned) =
      (deal.draft(milestone, order_for(repeat, 500)), deal.draft(milestone, order_for(repeat, 500)))
    expect deal.agency.post("{order}/sign", "").status() == 200
    expect mark(deal.tester, repeat, first).status() == 200

    for draft in [order, unsigned] {
      expect is_refused(deal.client.post("{draft}/sign", ""), 409, "duplicate")
    }

    expect is_refused(
      deal.agency.post("{milestone}/orders", order_for(repeat, 500)),
      409,
      "duplicate",
    )
    expect deal.status(order) == "proposed"
    expect deal.client.post("{order}/decline", "").text_at("status") == "declined"

    _ = deal.agree(milestone, order_for(first, 500))
    in_force = deal.client.get(milestone).text_at("order_in_force")
    expect deal.client.get("/orders/{in_force}").json_at("terms.price") == "9500.00"
  })
}

test "an original has to be another complaint with the same delivery, requirement and device"
    with scenarios {
  with_server(() => {
    deal = new_deal()
    (_, delivery) = deal.new_delivery(warranty_order)
    a = complain(deal.tester, delivery, no_logo)
    b = complain(deal.tester, delivery, report_of("logo", device: "Pixel 8"))
    c = complain(deal.tester, delivery, failed_login("iPhone 15"))
    d = complain(deal.tester, delivery, report_of("search", device: "iPhone 15"))
    e = complain(deal.client, deal.new_delivery().1, no_logo)
    for (repeat, original) in [(a, a), (a, b), (a, e), (c, d)] {
      expect deal.refuses(repeat, original, "not_a_repeat")
    }

    bank = new_deal("bank")
    foreign = complain(bank.client, bank.new_delivery().1, no_logo)
    for unknown in [foreign, "made-up", "", "x".repeat(60_000)] {
      expect deal.refuses(a, unknown, "unknown_complaint")
      expect mark(deal.tester, a, unknown).body == mark(deal.tester, a, foreign).body
    }

    for outsider in [bank.agency, sign_up("eve")] {
      expect mark(outsider, a, foreign).status() == 404
    }

    for complaint in [a, b, c, d, e] {
      expect deal.status(complaint) == "open"
      expect deal.tester.get("{complaint}/history").int_at("items.size") == 0
    }
  })
}

test "only an open and undisputed complaint is marked, and the first refusal that fits is given"
    with scenarios {
  with_server(() => {
    deal = new_deal()
    (milestone, delivery) = deal.new_delivery(warranty_order)
    (tess, ann) = (deal.tester, deal.agency)
    a = complain(tess, delivery, no_logo)
    b = complain(tess, delivery, no_logo)
    c = complain(tess, delivery, no_logo)
    d = complain(tess, delivery, no_logo)
    deal.fix(b)
    expect tess.post("{c}/close", note("Fine")).status() == 200
    expect ann.post("{d}/dispute", note("Why")).status() == 200
    e = complain(tess, delivery, android_crash)
    f = complain(tess, delivery, android_crash)
    _ = deal.agree(milestone, order_for(f))

    for (repeat, code) in [(b, "not_open"), (c, "not_open"), (d, "disputed"), (f, "ordered")] {
      for original in [a, e, repeat] { expect deal.refuses(repeat, original, code) }
      expect deal.refuses(repeat, "made-up", "unknown_complaint")
    }

    expect ann.post("{b}/dispute", note("Why")).status() == 200
    expect deal.refuses(b, a, "not_open")

    // None of that stops a complaint from being the client's original. The agency's has to be open.
    expect mark(ann, complain(tess, delivery, no_logo), d).status() == 200
    for (repeat, original) in [
      (complain(tess, delivery, no_logo), b),
      (complain(tess, delivery, no_logo), c),
      (e, f),
    ] {
      expect deal.refuses(repeat, original, "not_covered")
      expect mark(tess, repeat, original).status() == 200
    }
  })
}

// A slow search that the sponsors have given this verdict.
fn Deal.file_as(self, delivery: Str, verdict: Verdict) -> Text {
  complaint = complain(@client, delivery, search_took(450))
  @settle(complaint, verdict.name)
  complaint
}

test "the agency can't make a defect milder by marking it, but the client may give it up"
    with scenarios {
  with_server(() => {
    deal = new_deal()
    (_, delivery) = deal.new_delivery(warranty_order)
    verdicts = (each(Verdict.all), each(Verdict.all))
    (repeat, original) = (deal.file_as(delivery, verdicts.0), deal.file_as(delivery, verdicts.1))
    if verdicts is (:blocking_defect, :minor_defect)
        | (:blocking_defect | :minor_defect, :extra_work) {
      expect deal.refuses(repeat, original, "not_covered")
      expect mark(deal.tester, repeat, original).status() == 200
    } else {
      expect mark(deal.agency, repeat, original).status() == 200
    }

    expect deal.verdict(repeat) == verdicts.0.name
  })
}

test "a result that meets the terms can't stand in for one that misses them" with scenarios {
  with_server(() => {
    deal = new_deal()
    (_, delivery) = deal.new_delivery(warranty_order)
    fast = complain(deal.tester, delivery, search_took(250))
    slow = complain(deal.tester, delivery, search_took(450))
    expect deal.refuses(slow, fast, "not_covered")
    expect mark(deal.agency, fast, slow).status() == 200
    expect not deal.has_deadline(delivery)
  })
}

test "the agency can't stretch the client's ruling on one complaint to another" with scenarios {
  with_server(() => {
    deal = new_deal()
    (_, delivery) = deal.new_delivery(warranty_order)
    original = complain(deal.tester, delivery, search_took(301))
    repeat = complain(deal.tester, delivery, search_took(301))
    expect deal.agency.post("{original}/dispute", note("That's close")).status() == 200
    expect deal.client.post("{original}/rule", ruling("minor_defect")).status() == 200
    expect deal.refuses(repeat, original, "not_covered")

    expect deal.client.post("{original}/rule", ruling("blocking_defect")).status() == 200
    expect mark(deal.agency, repeat, original).status() == 200
  })
}

test "the agency can't trade a defect that only the sponsors made for one that the terms limit"
    with scenarios {
  with_server(() => {
    deal = new_deal()
    (_, delivery) = deal.new_delivery(warranty_order)
    raised = complain(deal.tester, delivery, search_took(290))
    slow = complain(deal.tester, delivery, search_took(450))
    deal.settle(raised, "blocking_defect")
    expect deal.refuses(raised, slow, "not_covered")
    expect deal.refuses(slow, raised, "not_covered")

    also_raised = complain(deal.tester, delivery, search_took(295))
    deal.settle(also_raised, "blocking_defect")
    expect mark(deal.agency, raised, also_raised).status() == 200
  })
}

test "a lowered complaint still binds once it's a duplicate" with scenarios {
  with_server(() => {
    deal = new_deal()
    (_, delivery) = deal.new_delivery(warranty_order)
    original = complain(deal.tester, delivery, search_took(450))
    expect mark(deal.tester, deal.file_as(delivery, :extra_work), original).status() == 200
    expect is_refused(
      deal.tester.post("{delivery}/complaints", search_took(450)),
      409,
      "already_ruled",
    )
  })
}

// A delivery whose review is running, or whose holdback is waiting for its warranty.
fn Deal.waiting_delivery(self) -> Text {
  (_, delivery) = @new_delivery(warranty_order)
  if each(false, true) { _ = @accept(delivery) }
  delivery
}

fn Deal.is_held_up(self, delivery: Str) -> Bool {
  @due_times(delivery) == ("null", "null") and @lines().size < 2
}

test "the agency can't end a blocking defect by marking it as a duplicate of a closed one"
    with scenarios {
  with_server(() => {
    var deal = new_deal()
    delivery = deal.waiting_delivery()
    original = complain(deal.tester, delivery, search_took(450))
    repeat = complain(deal.tester, delivery, search_took(450))
    if each(false, true) {
      deal.fix(original)
    } else {
      expect deal.tester.post("{original}/close", note("We have another")).status() == 200
    }

    deal.go_to(each(10, 40))
    expect deal.refuses(repeat, original, "not_covered") and deal.is_held_up(delivery)
    expect mark(deal.tester, repeat, original).status() == 200 and not deal.is_held_up(delivery)
  })
}

test "a fix covers no other report, old or new, and the agency can mark one once it's reopened"
    with scenarios {
  with_server(() => {
    deal = new_deal()
    delivery = deal.waiting_delivery()
    slow = search_took(450)
    original = complain(deal.tester, delivery, slow)
    early = complain(deal.tester, delivery, slow)
    reopened = complain(deal.tester, delivery, slow)
    for defect in [reopened, original] { deal.fix(defect) }
    expect deal.tester.post("{reopened}/reopen", retest(400)).status() == 200
    repeats = [early, reopened, complain(deal.tester, delivery, slow)]
    if each(false, true) { start([]) }
    for repeat in repeats {
      expect deal.refuses(repeat, original, "not_covered") and deal.is_held_up(delivery)
    }

    expect deal.tester.post("{original}/reopen", retest(400)).status() == 200
    for repeat in repeats {
      expect mark(deal.agency, repeat, original).status() == 200 and deal.is_held_up(delivery)
    }
  })
}

test "the agency can't end a blocking defect once its holdback is released either" with scenarios {
  with_server(() => {
    deal = new_deal()
    (_, delivery) = deal.new_delivery(warranty_order)
    original = complain(deal.tester, delivery, search_took(450))
    repeat = complain(deal.tester, delivery, search_took(450))
    expect deal.tester.post("{original}/close", note("Fine")).status() == 200
    _ = deal.accept(delivery)
    expect deal.client.post("{delivery}/release", "").status() == 200
    expect deal.refuses(repeat, original, "not_covered")
  })
}

test "the agency can't end a complaint by marking it, even if no money is waiting" with scenarios {
  with_server(() => {
    deal = new_deal()
    (_, delivery) = deal.new_delivery()
    dev = deal.hire(deal.agency, "dev")
    report = each(failed_login("iPhone 15"), no_logo, report_of(none))
    original = complain(deal.tester, delivery, report)
    expect deal.tester.post("{original}/close", note("It works")).status() == 200
    repeat = complain(deal.tester, delivery, report)
    _ = deal.accept(delivery)

    expect is_refused(mark(dev, repeat, original), 409, "not_covered")
    expect deal.status(repeat) == "open"
    expect deal.tester.get("{repeat}/history").int_at("items.size") == 0
    expect mark(deal.tester, repeat, original).status() == 200
  })
}

test "the agency can't release a holdback by a marking, just before the original's fix lapses"
    with scenarios {
  with_server(() => {
    var deal = new_deal()
    (_, delivery) = deal.accepted_delivery(warranty_order)
    deal.go_to(30)
    original = complain(deal.tester, delivery, failed_search)
    repeat = complain(deal.tester, delivery, failed_search)
    deal.go_to(31)
    deal.fix(original)

    deal.go_to(40)
    expect deal.refuses(repeat, original, "not_covered")
    expect deal.day_shown(delivery, "release_at") is none
    deal.fix(repeat)
    expect deal.day_shown(delivery, "release_at") == 50
  })
}

test "a ruling on a near miss doesn't end a crash" with scenarios {
  with_server(() => {
    var deal = new_deal()
    (_, delivery) = deal.new_delivery(warranty_order)
    deal.go_to(1)
    near_miss = complain(deal.tester, delivery, search_took(301))
    crash = complain(deal.tester, delivery, failed_search)
    slow = complain(deal.tester, delivery, search_took(450))
    as_slow = complain(deal.tester, delivery, search_took(450))
    for worse in [crash, slow] { expect deal.refuses(worse, near_miss, "not_covered") }
    for (repeat, original) in [(as_slow, slow), (slow, crash)] {
      expect mark(deal.agency, repeat, original).status() == 200
    }

    deal.settle(near_miss, "extra_work")
    deal.go_to(11)
    expect deal.status(crash) == "open" and deal.status(delivery) == "paused"
    expect deal.lines().is_empty()
  })
}

fn scrolled_at(fps: Int) -> Text { report_of("scroll", measured("{fps}", "fps")) }

test "under a lower limit, the lower result is the worse" with scenarios {
  with_server(() => {
    smooth = Requirement { target: at_least("60", "fps") }
    deal = new_deal()
    (milestone, delivery) = deal.new_delivery(order_of(warranty_change.setting("scroll", smooth)))
    jerky = complain(deal.tester, delivery, scrolled_at(30))
    smoother = complain(deal.tester, delivery, scrolled_at(50))

    // It's the delivery's own terms that count, and not those that are signed later.
    turned = Requirement { target: at_most("60", "fps") }
    if each(false, true) {
      _ = deal.agree(milestone, order_of(ChangeBody {}.setting("scroll", turned)))
    }

    expect deal.refuses(jerky, smoother, "not_covered")
    expect mark(deal.agency, smoother, jerky).status() == 200
  })
}

fn Deal.fix_and_reopen(self, complaint: Str, retest_body: Str) {
  @fix(complaint)
  expect @tester.post("{complaint}/reopen", retest_body).status() == 200
}

test "each of a defect's reopenings counts, and none of its original's" with scenarios {
  with_server(() => {
    deal = new_deal()
    (_, delivery) = deal.new_delivery(warranty_order)
    original = complain(deal.tester, delivery, search_took(450))
    repeat = complain(deal.tester, delivery, search_took(400))
    deal.fix_and_reopen(repeat, each(copy failed_again, retest(451)))
    if each(false, true) {
      deal.fix_and_reopen(repeat, retest(400))
      deal.fix_and_reopen(original, failed_again)
      start([])
    }

    expect deal.refuses(repeat, original, "not_covered")
    expect mark(deal.tester, repeat, original).status() == 200
  })
}

test "results that the terms don't rank have to be equal, but only for a defect" with scenarios {
  with_server(() => {
    deal = new_deal()
    (_, delivery) = deal.new_delivery(warranty_order)

    // The terms set no limit on these, so only the sponsors can make them defects.
    subject: Text? = each(some("logo"), some("unsigned"), none)
    others = [measured("449"), measured("451"), measured("450", "s")].map(
      result => report_of(subject, result)
    )
    original = complain(deal.tester, delivery, report_of(subject, measured("450")))
    deal.settle(original, "minor_defect")
    for report in others[..] + [report_of(subject, measured("450.0"))] {
      expect mark(deal.agency, complain(deal.tester, delivery, report), original).status() == 200

      defect = complain(deal.tester, delivery, report)
      deal.settle(defect, "minor_defect")
      if others.has(report) {
        expect deal.refuses(defect, original, "not_covered")
      } else {
        expect mark(deal.agency, defect, original).status() == 200
      }
    }
  })
}

test "the agency is told why an original can't take a defect's place" with scenarios {
  with_server(() => {
    deal = new_deal()
    (_, delivery) = deal.new_delivery(warranty_order)
    closed = complain(deal.tester, delivery, search_took(450))
    expect deal.tester.post("{closed}/close", note("Fine")).status() == 200
    repeat = complain(deal.tester, delivery, search_took(450))
    fast = complain(deal.tester, delivery, search_took(250))
    near_miss = complain(deal.tester, delivery, search_took(301))
    for (original, message) in [
      (closed, "The original isn't open, so only the client can mark this."),
      (fast, "The original may oblige the agency to less, so only the client can mark this."),
      (
        near_miss,
        "This has a result that may be worse than the original's, so only the client can mark it.",
      ),
    ] {
      refusal = mark(deal.agency, repeat, original)
      expect is_refused(refusal, 409, "not_covered") and refusal.text_at("message") == message
    }
  })
}

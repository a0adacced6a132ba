import server/scenarios { wait }
import ./requests {
  ChangeBody, android_crash, android_order, failed_login, first_change, first_order, id_of, no_logo,
  note, order_of, report_of, retest, search_took, search_within, slow_search, two_phone_order,
  warranty_order,
}
import ./scenes { complain, day, is_refused, new_deal, time_at, with_server }

test "a complaint is judged by the terms that were signed before its delivery" with scenarios {
  with_server(() => {
    deal = new_deal()
    milestone = deal.new_milestone()
    first_terms = deal.agree(milestone, first_order)

    // The client signs the change before the delivery, and the agency only afterward.
    change = deal.draft(milestone, android_order)
    expect deal.client.post("{change}/sign", "").status() == 200
    first = deal.deliver(milestone)
    expect deal.agency.post("{change}/sign", "").text_at("status") == "signed"

    early = deal.client.post("{first}/complaints", android_crash)
    expect early.text_at("verdict") == "extra_work" and early.text_at("payer") == "client"
    expect early.text_at("proposed.reason") == "device_not_covered"
    expect "/orders/{early.text_at("proposed.order")}" == first_terms
    expect "/orders/{early.text_at("covered_by")}" == change
    expect deal.client.post("{first}/complaints", no_logo).json_at("covered_by") == "null"

    _ = deal.accept(first)
    late = deal.client.post("{deal.deliver(milestone)}/complaints", android_crash)
    expect late.text_at("verdict") == "blocking_defect" and late.text_at("payer") == "agency"
    expect deal.client.get("{first}/complaints").text_at("items.0.verdict") == "extra_work"
  })
}

test "a device is the same whatever its spaces and hyphens, and shows as it was typed"
    with scenarios {
  with_server(() => {
    deal = new_deal()
    complaints = "{deal.new_delivery(two_phone_order).1}/complaints"
    for device in ["iPhone15", "iphone-15", "iPhone\u{a0}15"] {
      filed = deal.client.post(complaints, failed_login(device))
      expect filed.text_at("verdict") == "blocking_defect"
        and filed.text_at("report.device") == device
    }

    for device in ["iPhone 15 Pro", "iPhone 15+"] {
      filed = deal.client.post(complaints, failed_login(device))
      expect filed.text_at("verdict") == "extra_work"
      expect filed.text_at("proposed.reason") == "device_not_covered"
    }
  })
}

test "a requirement that's dropped after a delivery still counts for it" with scenarios {
  with_server(() => {
    deal = new_deal()
    (milestone, delivery) = deal.new_delivery()
    _ = deal.agree(milestone, order_of(ChangeBody { remove: ["search"] }))
    expect deal.verdict(complain(deal.client, delivery, slow_search)) == "blocking_defect"
  })
}

test "a reopening is judged by the delivery's limit, and not by a later one" with scenarios {
  with_server(() => {
    deal = new_deal()
    (milestone, delivery) = deal.new_delivery()
    defect = complain(deal.client, delivery, slow_search)
    deal.fix(defect)
    _ = deal.agree(
      milestone,
      order_of(first_change.setting("search", search_within(each("100", "500")))),
    )
    expect is_refused(deal.client.post("{defect}/reopen", retest(300)), 409, "meets_terms")
    expect deal.client.post("{defect}/reopen", retest(301)).text_at("status") == "open"
  })
}

test "a fix can be tried for the delivery's review period, and not a later one" with scenarios {
  with_server(() => {
    deal = new_deal()
    (milestone, delivery) = deal.new_delivery()
    tried = complain(deal.client, delivery, slow_search)
    ignored = complain(deal.client, delivery, slow_search)
    _ = deal.agree(milestone, order_of(ChangeBody { review_days: each(1, 30) }))
    wait(3 * day)
    for defect in [tried, ignored] { deal.fix(defect) }

    wait(10 * day - 1m)
    expect deal.client.post("{tried}/reopen", retest(400)).text_at("status") == "open"
    wait(2m)
    expect is_refused(deal.client.post("{ignored}/reopen", retest(400)), 409, "not_fixed")
  })
}

test "extra work and minor defects don't stop the clock" with scenarios {
  with_server(() => {
    deal = new_deal()
    (_, delivery) = deal.new_delivery()
    deadline = deal.client.get(delivery).text_at("deadline")
    wait(9 * day)
    expect deal.verdict(complain(deal.client, delivery, android_crash)) == "extra_work"
    expect deal.verdict(complain(deal.client, delivery, no_logo)) == "minor_defect"
    wait(day + 1m)
    expect deal.client.get(delivery).text_at("accepted.at") == deadline
    expect is_refused(deal.client.post("{delivery}/complaints", slow_search), 409, "accepted")
  })
}

test "a blocking defect stops the clock for as long as it's open" with scenarios {
  with_server(() => {
    deal = new_deal()
    (_, delivery) = deal.new_delivery()
    expect is_refused(deal.agency.post("{delivery}/complaints", slow_search), 403, "not_allowed")
    wait(10 * day - 1m)
    _ = complain(deal.client, delivery, slow_search)
    wait(15 * day)
    expect deal.status(delivery) == "paused"
      and deal.client.get(delivery).json_at("deadline") == "null"
  })
}

test "the review resumes where it paused when the client closes a fix" with scenarios {
  with_server(() => {
    deal = new_deal()
    (_, delivery) = deal.new_delivery()
    wait(4 * day)
    defect = complain(deal.client, delivery, slow_search)
    expect is_refused(deal.client.post("{defect}/fix", note("Done")), 403, "not_allowed")
    expect is_refused(deal.client.post("{defect}/reopen", retest(400)), 409, "not_fixed")
    expect deal.agency.post("{defect}/fix", note("Added an index")).text_at("status") == "fixed"
    expect is_refused(deal.agency.post("{defect}/close", note("Trust us")), 403, "not_allowed")

    wait(9 * day)
    expect is_refused(deal.client.post("{defect}/reopen", retest(300)), 409, "meets_terms")
    expect deal.client.post("{defect}/reopen", retest(301)).text_at("status") == "open"
    expect deal.agency.post("{defect}/fix", note("Added a cache")).status() == 200
    expect deal.status(delivery) == "paused"
    expect deal.client.post("{defect}/close", note("Fast now")).text_at("status") == "closed"
    expect is_refused(deal.agency.post("{defect}/fix", note("Again")), 409, "not_open")

    wait(6 * day - 1m)
    expect deal.status(delivery) == "in_review"
    wait(2m)
    expect deal.status(delivery) == "accepted"

    history = deal.agency.get("{defect}/history")
    expect history.int_at("items.size") == 4 and history.text_at("items.2.note") == "Added a cache"
    expect history.text_at("items.3.step") == "close"
      and history.text_at("items.3.taken.by") == "shop-client"
  })
}

test "a fix that the client ignores for a whole period lets the clock resume" with scenarios {
  with_server(() => {
    deal = new_deal()
    (_, delivery) = deal.new_delivery()
    wait(4 * day)
    defect = complain(deal.client, delivery, slow_search)
    deal.fix(defect)
    wait(10 * day - 1m)
    expect deal.status(delivery) == "paused" and deal.status(defect) == "fixed"
    wait(6 * day)
    expect deal.status(delivery) == "in_review" and deal.status(defect) == "closed"
    expect is_refused(deal.client.post("{defect}/reopen", retest(400)), 409, "not_fixed")
    wait(2m)
    expect deal.status(delivery) == "accepted"
  })
}

test "a defect is still fixed for free after acceptance, and extra work never is" with scenarios {
  with_server(() => {
    deal = new_deal()
    (_, delivery) = deal.new_delivery()
    defect = complain(deal.client, delivery, slow_search)
    extra = complain(deal.client, delivery, android_crash)
    accepted = deal.client.post("{delivery}/accept", "").json_at("accepted")
    expect is_refused(deal.agency.post("{extra}/fix", note("Done")), 409, "not_a_defect")
    expect deal.agency.post("{defect}/fix", note("Done")).text_at("payer") == "agency"
    expect deal.client.post("{defect}/reopen", retest(400)).text_at("status") == "open"
    expect deal.client.get(delivery).json_at("accepted") == accepted
  })
}

test "requests for extra work can't crowd out a blocking defect" with scenarios {
  set_time_limit(5m)
  with_server(() => {
    deal = new_deal()
    (_, delivery) = deal.new_delivery()
    complaints = "{delivery}/complaints"
    for _ in 0..2_000 { _ = complain(deal.client, delivery, android_crash) }
    expect is_refused(deal.client.post(complaints, no_logo), 409, "quota")

    defect = complain(deal.client, delivery, slow_search)
    wait(11 * day)
    expect deal.status(delivery) == "paused"

    // Another can wait until the clock runs again.
    expect is_refused(deal.client.post(complaints, slow_search), 409, "quota")
    expect deal.client.post("{defect}/close", note("Fast now")).status() == 200
    second = complain(deal.client, delivery, slow_search)

    // A fix leaves the review paused, but silence would now end it.
    deal.fix(second)
    expect deal.status(delivery) == "paused" and deal.has_deadline(delivery)
    expect is_refused(deal.client.post(complaints, no_logo), 409, "quota")
    _ = complain(deal.client, delivery, slow_search)
    expect not deal.has_deadline(delivery)
  })
}

test "complaints are listed 50 at a time, in the order that they were filed" with scenarios {
  with_server(() => {
    deal = new_deal()
    (_, delivery) = deal.new_delivery(warranty_order)
    complaints = "{delivery}/complaints"
    filed = List.filled_by(51, _ => id_of(complain(deal.tester, delivery, no_logo)))

    first = deal.tester.get(complaints)
    expect List.filled_by(first.int_at("items.size"), i => first.text_at("items.{i}.id"))
      == filed[..50]
    last = deal.tester.get("{complaints}?from={first.text_at("next")}")
    expect last.int_at("items.size") == 1 and last.text_at("items.0.id") == filed[50]
    expect last.json_at("next") == "null"

    for limit in [0, 201] {
      expect has_bad_field(deal.tester.get("{complaints}?limit={limit}"), "limit")
    }
  })
}

fn has_bad_field(reply: scenarios.Reply, field: Str) -> Bool {
  is_refused(reply, 400, "bad_request") and reply.text_at("field") == field
}

test "a report's limits count bytes, and its refusal names the field" with scenarios {
  with_server(() => {
    deal = new_deal()
    (_, delivery) = deal.new_delivery(warranty_order)
    (complaints, longest) = ("{delivery}/complaints", "\u{e9}".repeat(2000))
    _ = complain(deal.tester, delivery, report_of("logo", note: longest))
    for (body, field) in [
      (report_of("logo", note: "{longest}x"), "note"),
      (report_of("logo", note: "   "), "note"),
      (report_of("Logo"), "requirement"),
      (report_of("logo", device: "d".repeat(201)), "device"),
    ] {
      expect has_bad_field(deal.tester.post(complaints, body), field)
    }

    expect deal.tester.get(complaints).int_at("items.size") == 1
  })
}

test "a reopening in another unit is refused, and leaves the fix as it was" with scenarios {
  with_server(() => {
    deal = new_deal()
    (_, delivery) = deal.new_delivery(warranty_order)
    defect = complain(deal.tester, delivery, search_took(450))
    deal.fix(defect)
    reopen_by = time_at(deal.tester.get(defect), "reopen_by")
    for unit in ["s", "MS"] {
      expect is_refused(deal.tester.post("{defect}/reopen", retest(450, unit)), 400, "wrong_unit")
    }

    expect deal.status(defect) == "fixed"
    expect time_at(deal.tester.get(defect), "reopen_by") == reopen_by
    history = deal.tester.get("{defect}/history")
    expect history.int_at("items.size") == 1 and history.text_at("items.0.step") == "fix"
  })
}

// Complaints after acceptance.
import server/scenarios
import ./requests {
  ChangeBody, Requirement, android_crash, failed_login, failed_search, first_order, measured,
  no_logo, note, order_for, order_of, report_of, retest, search_took, search_within, slow_search,
  warranty_order,
}
import ./scenes { complain, created, day, is_refused, new_deal, time_at, with_server }

test "a warranty runs from acceptance, by either means, to its very end" with scenarios {
  with_server(() => {
    var deal = new_deal()
    (milestone, delivery) = deal.new_delivery(warranty_order)
    complaints = "{delivery}/complaints"
    expect deal.tester.post(complaints, no_logo).json_at("under_warranty") == "false"
    deal.go_to(9)
    expect deal.agency.get(delivery).json_at("warranty_until") == "null"
    if each(false, true) { _ = deal.accept(delivery) }

    deal.go_to(10)
    accepted = deal.agency.get(delivery)
    end = time_at(accepted, "warranty_until")
    expect end == time_at(accepted, "accepted.at") + 30 * day

    deal.wait_until(end - 1s)
    filed = deal.tester.post(complaints, slow_search)
    expect filed.text_at("verdict") == "blocking_defect"
      and filed.json_at("under_warranty") == "true"
    expect deal.agency.get(delivery).json_at("accepted") == accepted.json_at("accepted")
    expect deal.status(delivery) == "accepted"
    expect deal.status(milestone) == "accepted"

    // What's been filed carries on.
    deal.wait_until(end + 1ms)
    expect is_refused(deal.tester.post(complaints, failed_login("iPhone 15")), 409, "warranty_over")
    defect = created("complaints", filed)
    deal.fix(defect)
    expect deal.tester.post("{defect}/reopen", retest(400)).text_at("status") == "open"
    expect time_at(deal.agency.get(delivery), "warranty_until") == end
  })
}

test "with no warranty, an accepted delivery takes no complaint" with scenarios {
  with_server(() => {
    var deal = new_deal()
    (_, delivery) = deal.accepted_delivery(first_order)
    expect deal.agency.get(delivery).json_at("warranty_until") == "null"
    expect is_refused(deal.tester.post("{delivery}/complaints", slow_search), 409, "accepted")
  })
}

test "a warranty covers defects, and extra work still needs an order" with scenarios {
  with_server(() => {
    var deal = new_deal()
    (milestone, delivery) = deal.accepted_delivery(warranty_order)
    complaints = "{delivery}/complaints"
    expect is_refused(deal.agency.post(complaints, no_logo), 403, "not_allowed")
    expect deal.tester.post(complaints, no_logo).text_at("payer") == "agency"
    extra = complain(deal.tester, delivery, android_crash)
    expect is_refused(deal.agency.post("{extra}/fix", note("Done")), 409, "not_a_defect")
    _ = deal.agree(milestone, order_for(extra))
    expect deal.status(extra) == "ordered"
  })
}

test "a ruling in the review binds the warranty's reports" with scenarios {
  with_server(() => {
    deal = new_deal()
    (_, delivery) = deal.new_delivery(warranty_order)
    deal.settle(complain(deal.tester, delivery, slow_search), "extra_work")
    _ = deal.accept(delivery)
    expect is_refused(
      deal.tester.post("{delivery}/complaints", search_took(900)),
      409,
      "already_ruled",
    )
    expect deal.verdict(complain(deal.client, delivery, search_took(900))) == "blocking_defect"
  })
}

// Changes after which a search of 450 ms is no defect, or can't be judged.
const overtaking_changes: List<ChangeBody> = [
  ChangeBody {}.setting("search", search_within("450")),
  ChangeBody {}.setting("search", search_within("0.1", "s")),
  ChangeBody {}.setting("search", Requirement { devices: ["iPad"] }),
  ChangeBody { remove: ["search"] },
]

test "a later delivery supersedes a report, and an undelivered order doesn't" with scenarios {
  with_server(() => {
    var deal = new_deal()
    (milestone, delivery) = deal.accepted_delivery(warranty_order)
    complaints = "{delivery}/complaints"
    _ = deal.agree(milestone, order_of(each(overtaking_changes)))
    lowered = complain(deal.tester, delivery, slow_search)
    fixed = complain(deal.client, delivery, slow_search)
    deal.settle(lowered, "minor_defect")
    expect is_refused(deal.tester.post(complaints, slow_search), 409, "already_ruled")

    _ = deal.deliver(milestone)
    for person in [deal.tester, deal.client] {
      expect is_refused(person.post(complaints, slow_search), 409, "superseded")
    }

    // It doesn't touch extra work, another requirement or a defect that's been filed.
    expect deal.tester.post(complaints, search_took(250)).text_at("verdict") == "extra_work"
    expect deal.tester.post(complaints, no_logo).text_at("verdict") == "minor_defect"
    deal.fix(fixed)
    expect deal.tester.post("{fixed}/reopen", retest(450)).text_at("status") == "open"
  })
}

test "only the latest delivery supersedes, and a report's own terms still judge it" with scenarios {
  with_server(() => {
    var deal = new_deal()
    (milestone, delivery) = deal.accepted_delivery(warranty_order)
    complaints = "{delivery}/complaints"
    _ = deal.agree(milestone, order_of(ChangeBody { remove: ["search", "logo"] }))
    _ = deal.accept(deal.deliver(milestone))
    expect is_refused(deal.tester.post(complaints, no_logo), 409, "superseded")

    minor_search = Requirement { ..search_within("100"), blocking: false }
    _ = deal.agree(milestone, order_of(ChangeBody {}.setting("search", minor_search)))
    _ = deal.deliver(milestone)
    expect deal.tester.post(complaints, slow_search).text_at("verdict") == "blocking_defect"
    expect deal.tester.post(complaints, search_took(250)).text_at("verdict") == "extra_work"
  })
}

test "the limit of 2,000 counts the review's complaints, and lets past one that stops a release"
    with scenarios {
  set_time_limit(5m)
  with_server(() => {
    deal = new_deal()
    (_, delivery) = deal.new_delivery(warranty_order)
    complaints = "{delivery}/complaints"
    for _ in 0..1_999 {
      expect deal.tester.post(complaints, android_crash).status() == 201
    }

    _ = deal.accept(delivery)
    expect deal.tester.post(complaints, no_logo).status() == 201
    expect is_refused(deal.tester.post(complaints, no_logo), 409, "quota")

    defect = complain(deal.tester, delivery, slow_search)
    expect is_refused(deal.tester.post(complaints, slow_search), 409, "quota")
    deal.fix(defect)
    expect deal.tester.post(complaints, slow_search).status() == 201
    expect deal.day_shown(delivery, "release_at") is none
  })
}

test "once a later delivery changes a unit, the earlier warranty takes only a failure as a defect"
    with scenarios {
  with_server(() => {
    deal = new_deal()
    (milestone, delivery) = deal.new_delivery(warranty_order)
    complaints = "{delivery}/complaints"
    _ = deal.accept(delivery)
    _ = deal.agree(milestone, order_of(ChangeBody {}.setting("search", search_within("0.3", "s"))))
    _ = deal.deliver(milestone)

    in_seconds = report_of("search", measured("5", "s"))
    expect is_refused(deal.tester.post(complaints, search_took(5000)), 409, "superseded")
    expect is_refused(deal.tester.post(complaints, in_seconds), 400, "wrong_unit")
    filed = deal.tester.post(complaints, failed_search)
    expect filed.status() == 201 and filed.text_at("verdict") == "blocking_defect"
    expect filed.json_at("under_warranty") == "true"
  })
}

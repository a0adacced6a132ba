// Complaints after acceptance.
import server/scenarios
import ./scenes {
  accepted_launch, android_crash, created, day, failed_login, first_order, is_refused, new_launch,
  no_logo, note, order_for, retest, search_took, slow_search, time_at, warranty_order, with_server,
}

test "a warranty runs from acceptance, by either means, to its very end" with scenarios {
  with_server(() => {
    var launch = new_launch(warranty_order())
    expect launch.report(no_logo).json_at("under_warranty") == "false"
    launch.go_to(9)
    expect launch.shown().json_at("warranty_until") == "null"
    if each(false, true) { _ = launch.accept() }

    launch.go_to(10)
    accepted = launch.shown()
    end = time_at(accepted, "warranty_until")
    expect end == time_at(accepted, "accepted.at") + 30 * day

    launch.wait_until(end - 1s)
    filed = launch.report(slow_search)
    expect filed.text_at("verdict") == "blocking_defect"
      and filed.json_at("under_warranty") == "true"
    expect launch.shown().json_at("accepted") == accepted.json_at("accepted")
    expect launch.deal.status(launch.delivery) == "accepted"
    expect launch.deal.status(launch.milestone) == "accepted"

    // What's been filed carries on.
    launch.wait_until(end + 1ms)
    expect is_refused(launch.report(failed_login("iPhone 15")), 409, "warranty_over")
    defect = created("complaints", filed)
    expect launch.deal.agency.post("{defect}/fix", note("Done")).status() == 200
    expect launch.tess.post("{defect}/reopen", retest(400)).text_at("status") == "open"
    expect time_at(launch.shown(), "warranty_until") == end
  })
}

test "with no warranty, an accepted delivery takes no complaint" with scenarios {
  with_server(() => {
    launch = accepted_launch(first_order)
    expect launch.shown().json_at("warranty_until") == "null"
    expect is_refused(launch.report(slow_search), 409, "accepted")
  })
}

test "a warranty covers defects, and extra work still needs an order" with scenarios {
  with_server(() => {
    launch = accepted_launch(warranty_order())
    deal = launch.deal
    expect is_refused(deal.agency.post("{launch.delivery}/complaints", no_logo), 403, "not_allowed")
    expect launch.report(no_logo).text_at("payer") == "agency"
    extra = created("complaints", launch.report(android_crash))
    expect is_refused(deal.agency.post("{extra}/fix", note("Done")), 409, "not_a_defect")
    _ = deal.agree(launch.milestone, order_for(extra))
    expect deal.status(extra) == "ordered"
  })
}

test "a ruling in the review binds the warranty's reports" with scenarios {
  with_server(() => {
    launch = new_launch(warranty_order())
    launch.deal.settle(created("complaints", launch.report(slow_search)), "extra_work")
    _ = launch.accept()
    expect is_refused(launch.report(search_took(900)), 409, "already_ruled")
    expect launch.deal.verdict(launch.deal.complain(launch.delivery, search_took(900)))
      == "blocking_defect"
  })
}

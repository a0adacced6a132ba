// Complaints after acceptance.
import server/scenarios
import ./requests {
  ChangeBody, Requirement, android_crash, failed_login, first_order, no_logo, note, order_for,
  order_of, retest, search_took, search_within, slow_search, warranty_order,
}
import ./scenes { accepted_launch, created, day, is_refused, new_launch, time_at, with_server }

test "a warranty runs from acceptance, by either means, to its very end" with scenarios {
  with_server(() => {
    var launch = new_launch(warranty_order)
    expect launch.report(no_logo).json_at("under_warranty") == "false"
    launch.go_to(9)
    expect launch.shown().json_at("warranty_until") == "null"
    if each(false, true) { _ = launch.accept() }

    launch.go_to(10)
    accepted = launch.shown()
    end = time_at(accepted, "warranty_until")
    expect end == time_at(accepted, "accepted.at") + 30 * day

    launch.wait_until(end - 1s)
    filed = launch.report(slow_search)
    expect filed.text_at("verdict") == "blocking_defect"
      and filed.json_at("under_warranty") == "true"
    expect launch.shown().json_at("accepted") == accepted.json_at("accepted")
    expect launch.deal.status(launch.delivery) == "accepted"
    expect launch.deal.status(launch.milestone) == "accepted"

    // What's been filed carries on.
    launch.wait_until(end + 1ms)
    expect is_refused(launch.report(failed_login("iPhone 15")), 409, "warranty_over")
    defect = created("complaints", filed)
    expect launch.deal.agency.post("{defect}/fix", note("Done")).status() == 200
    expect launch.tess.post("{defect}/reopen", retest(400)).text_at("status") == "open"
    expect time_at(launch.shown(), "warranty_until") == end
  })
}

test "with no warranty, an accepted delivery takes no complaint" with scenarios {
  with_server(() => {
    launch = accepted_launch(first_order)
    expect launch.shown().json_at("warranty_until") == "null"
    expect is_refused(launch.report(slow_search), 409, "accepted")
  })
}

test "a warranty covers defects, and extra work still needs an order" with scenarios {
  with_server(() => {
    launch = accepted_launch(warranty_order)
    deal = launch.deal
    expect is_refused(deal.agency.post("{launch.delivery}/complaints", no_logo), 403, "not_allowed")
    expect launch.report(no_logo).text_at("payer") == "agency"
    extra = created("complaints", launch.report(android_crash))
    expect is_refused(deal.agency.post("{extra}/fix", note("Done")), 409, "not_a_defect")
    _ = deal.agree(launch.milestone, order_for(extra))
    expect deal.status(extra) == "ordered"
  })
}

test "a ruling in the review binds the warranty's reports" with scenarios {
  with_server(() => {
    launch = new_launch(warranty_order)
    launch.deal.settle(created("complaints", launch.report(slow_search)), "extra_work")
    _ = launch.accept()
    expect is_refused(launch.report(search_took(900)), 409, "already_ruled")
    expect launch.deal.verdict(launch.deal.complain(launch.delivery, search_took(900)))
      == "blocking_defect"
  })
}

// Changes after which a search of 450 ms is no defect, or can't be judged.
const overtaking_changes: List<ChangeBody> = [
  ChangeBody {}.setting("search", search_within("450")),
  ChangeBody {}.setting("search", search_within("0.1", "s")),
  ChangeBody {}.setting("search", Requirement { devices: ["iPad"] }),
  ChangeBody { remove: ["search"] },
]

test "a later delivery supersedes a report, and an undelivered order doesn't" with scenarios {
  with_server(() => {
    launch = accepted_launch(warranty_order)
    deal = launch.deal
    _ = deal.agree(launch.milestone, order_of(each(overtaking_changes)))
    (lowered, fixed) = (
      created("complaints", launch.report(slow_search)),
      deal.complain(launch.delivery, slow_search),
    )
    deal.settle(lowered, "minor_defect")
    expect is_refused(launch.report(slow_search), 409, "already_ruled")

    _ = deal.deliver(launch.milestone)
    for person in [launch.tess, deal.client] {
      expect is_refused(person.post("{launch.delivery}/complaints", slow_search), 409, "superseded")
    }

    // It doesn't touch extra work, another requirement or a defect that's been filed.
    expect launch.report(search_took(250)).text_at("verdict") == "extra_work"
    expect launch.report(no_logo).text_at("verdict") == "minor_defect"
    expect deal.agency.post("{fixed}/fix", note("Done")).status() == 200
    expect launch.tess.post("{fixed}/reopen", retest(450)).text_at("status") == "open"
  })
}

test "only the latest delivery supersedes, and a report's own terms still judge it" with scenarios {
  with_server(() => {
    launch = accepted_launch(warranty_order)
    deal = launch.deal
    _ = deal.agree(launch.milestone, order_of(ChangeBody { remove: ["search", "logo"] }))
    expect deal.client.post("{deal.deliver(launch.milestone)}/accept", "").status() == 200
    expect is_refused(launch.report(no_logo), 409, "superseded")

    minor_search = Requirement { ..search_within("100"), blocking: false }
    _ = deal.agree(launch.milestone, order_of(ChangeBody {}.setting("search", minor_search)))
    _ = deal.deliver(launch.milestone)
    expect launch.report(slow_search).text_at("verdict") == "blocking_defect"
    expect launch.report(search_took(250)).text_at("verdict") == "extra_work"
  })
}

test "the limit of 2,000 counts the review's complaints, and lets past one that stops a release"
    with scenarios {
  set_time_limit(5m)
  with_server(() => {
    launch = new_launch(warranty_order)
    for _ in 0..1_999 { expect launch.report(android_crash).status() == 201 }
    _ = launch.accept()
    expect launch.report(no_logo).status() == 201
    expect is_refused(launch.report(no_logo), 409, "quota")

    defect = created("complaints", launch.report(slow_search))
    expect is_refused(launch.report(slow_search), 409, "quota")
    expect launch.deal.agency.post("{defect}/fix", note("Done")).status() == 200
    expect launch.report(slow_search).status() == 201
    expect launch.day_shown("release_at") is none
  })
}

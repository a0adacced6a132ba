import runtime { simulate_memory_shortage }
import server/scenarios { start, wait }
import ./requests {
  android_crash, failed_again, failed_login, id_of, named, no_logo, note, report_of, retest, ruling,
  search_took, slow_search, two_phone_order, warranty_order,
}
import ./scenes { complain, day, is_refused, new_deal, time_at, with_server }

test "a verdict stands until both sponsors give the same one" with scenarios {
  with_server(() => {
    deal = new_deal()
    (_, delivery) = deal.new_delivery()
    defect = complain(deal.client, delivery, slow_search)
    developer = deal.hire(deal.agency, "dev")
    rule = "{defect}/rule"
    expect is_refused(deal.agency.post(rule, ruling("extra_work")), 409, "not_disputed")
    expect developer.post("{defect}/dispute", note("That was on hotel wifi")).status() == 200
    expect is_refused(developer.post(rule, ruling("extra_work")), 403, "not_allowed")
    expect "/complaints/{deal.client.get("{deal.project}/disputes").text_at("items.0.id")}"
      == defect

    // Saying it twice doesn't count for both sides, and a new dispute can't wipe out a ruling.
    for _ in 0..2 {
      expect deal.agency.post(rule, ruling("extra_work")).status() == 200
    }

    expect is_refused(deal.client.post("{defect}/dispute", note("No")), 409, "disputed")
    expect deal.client.post(rule, ruling("minor_defect")).json_at("dispute")
      == `{"agency_ruling":"extra_work","client_ruling":"minor_defect"}`
    wait(15 * day)
    expect deal.verdict(defect) == "blocking_defect" and deal.status(delivery) == "paused"

    settled = deal.agency.post(rule, ruling("minor_defect"))
    expect settled.text_at("verdict") == "minor_defect" and settled.json_at("dispute") == "null"
    expect settled.text_at("proposed.verdict") == "blocking_defect"
    expect deal.client.get("{deal.project}/disputes").int_at("items.size") == 0
    wait(10 * day - 1m)
    expect deal.status(delivery) == "in_review"
    wait(2m)
    expect deal.status(delivery) == "accepted"
  })
}

test "disputed extra work stops the clock only if it's ruled a blocking defect in time"
    with scenarios {
  with_server(() => {
    is_in_time = each(true, false)
    deal = new_deal()
    (_, delivery) = deal.new_delivery()
    deadline = deal.client.get(delivery).text_at("deadline")
    request = complain(deal.client, delivery, android_crash)
    expect deal.client.post("{request}/dispute", note("You promised Android")).status() == 200
    expect deal.client.post("{request}/rule", ruling("blocking_defect")).status() == 200
    expect deal.client.get(delivery).text_at("deadline") == deadline

    wait(if is_in_time { 10 * day - 1m } else { 10 * day + 1m })
    expect deal.agency.post("{request}/rule", ruling("blocking_defect")).text_at("payer")
      == "agency"
    wait(day)
    expect deal.status(delivery) == if is_in_time { "paused" } else { "accepted" }
  })
}

test "what only the sponsors made a defect is reopened even by a result that meets the terms"
    with scenarios {
  with_server(() => {
    deal = new_deal()
    (_, delivery) = deal.new_delivery()
    complaint = complain(deal.client, delivery, search_took(290))
    expect deal.verdict(complaint) == "extra_work"
    deal.settle(complaint, "blocking_defect")
    expect deal.agency.post("{complaint}/fix", note("Done")).text_at("status") == "fixed"
    expect deal.client.post("{complaint}/reopen", retest(290)).text_at("status") == "open"
    expect deal.client.get(delivery).json_at("deadline") == "null"
  })
}

test "a closed complaint can be disputed, but not closed again or reopened" with scenarios {
  with_server(() => {
    deal = new_deal()
    (_, delivery) = deal.new_delivery()
    request = complain(deal.client, delivery, android_crash)
    expect deal.client.post("{request}/close", note("Never mind")).status() == 200
    expect is_refused(deal.client.post("{request}/close", note("Again")), 409, "closed")
    deal.settle(request, "blocking_defect")
    expect is_refused(deal.client.post("{request}/reopen", retest(400)), 409, "not_fixed")
    expect deal.verdict(request) == "blocking_defect" and deal.status(delivery) == "in_review"
  })
}

test "only the client's sponsor can file again what the sponsors have ruled extra work"
    with scenarios {
  with_server(() => {
    deal = new_deal()
    (_, delivery) = deal.new_delivery(two_phone_order)
    complaints = "{delivery}/complaints"
    first = complain(deal.tester, delivery, failed_login("iPhone 15"))
    deal.settle(first, "extra_work")
    deadline = deal.tester.get(delivery).text_at("deadline")

    again = deal.tester.post(complaints, failed_login("iphone15"))
    expect is_refused(again, 409, "already_ruled")
    expect again.text_at("message").contains(first.trim_prefix("/complaints/"))
    expect again.text_at("message").contains("client's sponsor")
    expect deal.tester.get(complaints).int_at("items.size") == 1
    expect deal.tester.get(delivery).text_at("deadline") == deadline

    for (filer, device) in [(deal.tester, "Pixel 8"), (deal.client, "iPhone 15")] {
      filed = complain(filer, delivery, failed_login(device))
      expect deal.verdict(filed) == "blocking_defect"
    }

    // The sponsor's own report doesn't lift the ruling.
    expect is_refused(deal.tester.post(complaints, failed_login("iPhone 15")), 409, "already_ruled")
  })
}

test "a lowered verdict binds whatever its status or the result, until it's raised again"
    with scenarios {
  with_server(() => {
    deal = new_deal()
    (_, delivery) = deal.new_delivery(two_phone_order)
    complaints = "{delivery}/complaints"
    first = complain(deal.tester, delivery, search_took(450))
    deal.settle(first, "minor_defect")
    expect deal.tester.post("{first}/close", note("Never mind")).status() == 200

    expect is_refused(deal.tester.post(complaints, search_took(900)), 409, "already_ruled")
    expect deal.verdict(complain(deal.tester, delivery, search_took(250))) == "extra_work"

    deal.settle(first, "blocking_defect")
    expect deal.verdict(complain(deal.tester, delivery, search_took(900))) == "blocking_defect"
  })
}

test "a ruling that agrees with the proposal lowers nothing" with scenarios {
  with_server(() => {
    deal = new_deal()
    (_, delivery) = deal.new_delivery(two_phone_order)
    complaints = "{delivery}/complaints"
    deal.settle(complain(deal.tester, delivery, search_took(250)), "extra_work")
    expect deal.verdict(complain(deal.tester, delivery, search_took(450))) == "blocking_defect"
  })
}

test "a lowered verdict binds just its own delivery, requirement and device" with scenarios {
  with_server(() => {
    deal = new_deal()
    (_, delivery) = deal.new_delivery(two_phone_order)
    complaints = "{delivery}/complaints"
    deal.settle(complain(deal.client, delivery, no_logo), "extra_work")
    expect is_refused(deal.tester.post(complaints, no_logo), 409, "already_ruled")

    // Even a name that's all hyphens is a device.
    on_a_device = report_of("logo", device: "-")
    expect deal.tester.post(complaints, on_a_device).status() == 201
    expect deal.tester.post(complaints, slow_search).status() == 201
    expect deal.tester.post("{deal.new_delivery(two_phone_order).1}/complaints", no_logo).status()
      == 201
  })
}

test "a ruling outlasts a restart, and binds whoever isn't the sponsor now, even on a full server"
    with scenarios {
  with_server(() => {
    deal = new_deal()
    (_, delivery) = deal.new_delivery(two_phone_order)
    complaints = "{delivery}/complaints"
    deal.settle(complain(deal.client, delivery, slow_search), "minor_defect")
    expect deal.client.put("{deal.project}/sponsor", named("shop-tester")).status() == 200
    start([])

    simulate_memory_shortage(true)
    expect is_refused(deal.client.post(complaints, slow_search), 409, "already_ruled")
    expect deal.tester.post(complaints, slow_search).status() == 201
  })
}

test "the agency can't keep the client's ruling until a worse result comes in" with scenarios {
  with_server(() => {
    var deal = new_deal()
    (_, delivery) = deal.new_delivery(warranty_order)
    delivered = deal.delivered_at(delivery)
    deal.go_to(1)
    defect = complain(deal.tester, delivery, search_took(301))
    rule = "{defect}/rule"
    expect deal.agency.post("{defect}/dispute", note("That's 1 ms")).status() == 200
    expect deal.client.post(rule, ruling("extra_work")).status() == 200
    deal.go_to(2)
    deal.fix(defect)

    deal.go_to(3)
    expect deal.tester.post("{defect}/reopen", failed_again).status() == 200
    if each(false, true) { start([]) }
    expect deal.tester.get(defect).json_at("dispute")
      == `{"agency_ruling":null,"client_ruling":null}`
    history = deal.tester.get("{defect}/history")
    expect history.text_at("items.1.step.rule") == "extra_work"
      and history.text_at("items.1.taken.by") == "shop-client"

    expect deal.agency.post(rule, ruling("extra_work")).status() == 200
    deal.go_to(11)
    expect deal.verdict(defect) == "blocking_defect"
    expect deal.status(delivery) == "paused"

    deal.go_to(12)
    expect deal.client.post(rule, ruling("extra_work")).text_at("verdict") == "extra_work"
    deadline = time_at(deal.agency.get(delivery), "deadline")
    expect (deadline - (delivered + 21 * day)).seconds().abs() < 60
  })
}

test "a reopening leaves the agency's ruling, and the client's if it's no milder" with scenarios {
  with_server(() => {
    deal = new_deal()
    (_, delivery) = deal.new_delivery(warranty_order)
    defect = complain(deal.tester, delivery, no_logo)
    given = each("blocking_defect", "minor_defect")
    expect deal.client.post("{defect}/dispute", note("It blocks us")).status() == 200
    expect deal.client.post("{defect}/rule", ruling(given)).status() == 200
    expect deal.agency.post("{defect}/rule", ruling("extra_work")).status() == 200
    deal.fix(defect)

    reopened = deal.tester.post("{defect}/reopen", failed_again)
    expect reopened.text_at("dispute.client_ruling") == given
    expect reopened.text_at("dispute.agency_ruling") == "extra_work"
    expect reopened.text_at("verdict") == "minor_defect"
  })
}

test "a repeat's refusal names the first complaint that's lowered now" with scenarios {
  with_server(() => {
    deal = new_deal()
    (_, delivery) = deal.new_delivery(warranty_order)
    complaints = "{delivery}/complaints"
    first = complain(deal.tester, delivery, search_took(450))
    second = complain(deal.tester, delivery, search_took(600))
    deal.settle(second, "extra_work")
    for (verdict, lowered) in [("minor_defect", first), ("blocking_defect", second)] {
      deal.settle(first, verdict)
      refusal = deal.tester.post(complaints, search_took(900))
      expect is_refused(refusal, 409, "already_ruled")
      expect refusal.text_at("message")
        == "Both sponsors have lowered the verdict on complaint {id_of(lowered)}, which has the "
          + "same requirement and device. Only the client's sponsor may file it again."
    }
  })
}

test "a ruling that's given again after a reopening counts, even once its sponsor has left"
    with scenarios {
  with_server(() => {
    deal = new_deal()
    (_, delivery) = deal.new_delivery(warranty_order)
    defect = complain(deal.tester, delivery, search_took(450))
    rule = "{defect}/rule"
    expect deal.agency.post("{defect}/dispute", note("Why")).status() == 200
    expect deal.client.post(rule, ruling("minor_defect")).status() == 200
    expect deal.agency.post(rule, ruling("extra_work")).status() == 200
    deal.fix(defect)
    expect deal.tester.post("{defect}/reopen", retest(400)).json_at("dispute")
      == `{"agency_ruling":"extra_work","client_ruling":null}`

    expect deal.client.post(rule, ruling("minor_defect")).status() == 200
    expect deal.client.put("{deal.project}/sponsor", named("shop-tester")).status() == 200
    expect deal.tester.delete("{deal.project}/people/shop-client").status() == 200
    expect deal.agency.post(rule, ruling("minor_defect")).text_at("verdict") == "minor_defect"
    expect deal.agency.get(delivery).text_at("status") == "in_review"

    history = deal.agency.get("{defect}/history")
    for i in [1, 5] {
      expect history.text_at("items.{i}.step.rule") == "minor_defect"
      expect history.text_at("items.{i}.taken.by") == "shop-client"
    }
  })
}

// When a holdback is released, and what's billable before and after.
import server/scenarios { kill, start, wait }
import ./requests {
  ChangeBody, android_crash, failed_again, failed_login, first_change, first_order, no_logo, note,
  order_of, search_took, search_within, slow_search, warranty_change, warranty_order,
}
import ./scenes { complain, day, is_refused, log_in, new_deal, sign_up, time_at, with_server }

test "silence releases the holdback when the warranty ends" with scenarios {
  with_server(() => {
    var deal = new_deal()
    (_, delivery) = deal.new_delivery(warranty_order)
    delivered = deal.delivered_at(delivery)
    deal.go_to(9)
    expect deal.agency.get(delivery).json_at("amount") == "9000.00"
    expect deal.agency.get(delivery).json_at("holdback") == "900.00"
    for field in ["warranty_until", "release_at", "released"] {
      expect deal.agency.get(delivery).json_at(field) == "null"
    }

    expect deal.lines().is_empty()
    if each(false, true) {
      kill()
      wait(36 * day)
      start([])
      deal.wait_until(delivered + 45 * day + 2m)
    } else {
      deal.go_to(10)
      expect time_at(deal.agency.get(delivery), "warranty_until") == delivered + 40 * day
      deal.wait_until(delivered + 40 * day - 1s)
      expect time_at(deal.agency.get(delivery), "release_at") == delivered + 40 * day
        and not deal.is_released(delivery)
      expect deal.lines() == ["acceptance 8100.00 on day 10"]
      deal.go_to(40)
    }

    expect is_refused(deal.tester.post("{delivery}/complaints", slow_search), 409, "warranty_over")
    shown = deal.agency.get(delivery)
    expect time_at(shown, "accepted.at") == delivered + 10 * day
    expect time_at(shown, "released.at") == delivered + 40 * day
      and shown.json_at("released.by") == "null"
    expect shown.json_at("release_at") == "null"
    expect deal.lines() == ["acceptance 8100.00 on day 10", "holdback 900.00 on day 40"]
  })
}

test "a blocking defect keeps the holdback until its fix can't be reopened" with scenarios {
  with_server(() => {
    var deal = new_deal()
    (_, delivery) = deal.accepted_delivery(warranty_order)
    deal.go_to(30)
    defect = complain(deal.tester, delivery, failed_login("iPhone 15"))
    expect deal.day_shown(delivery, "release_at") is none

    deal.go_to(35)
    fixed = deal.agency.post("{defect}/fix", note("Done"))
    expect deal.day_shown(delivery, "release_at") == 45
    expect time_at(deal.agency.get(delivery), "release_at") == time_at(fixed, "reopen_by")
    deal.go_to(44)
    expect deal.tester.post("{defect}/reopen", failed_again).status() == 200
    expect deal.day_shown(delivery, "release_at") is none
    deal.go_to(46)
    deal.fix(defect)
    expect deal.day_shown(delivery, "release_at") == 56

    deal.go_to(47)
    expect not deal.is_released(delivery)
    closes = each(false, true)
    if closes {
      expect deal.tester.post("{defect}/close", note("Fine")).status() == 200
    } else {
      deal.go_to(57)
    }

    expect deal.day_shown(delivery, "released.at") == if closes { 47 } else { 56 }
    expect deal.agency.get(delivery).json_at("released.by") == "null"
    expect deal.day_shown(delivery, "warranty_until") == 32
  })
}

test "minor defects, extra work and disputes don't delay a release, and a ruling doesn't undo it"
    with scenarios {
  with_server(() => {
    var deal = new_deal()
    (_, delivery) = deal.accepted_delivery(warranty_order)
    deal.go_to(5)
    extra = complain(deal.tester, delivery, android_crash)
    expect deal.verdict(extra) == "extra_work"
    expect deal.tester.post("{extra}/dispute", note("It's a bug")).status() == 200
    expect deal.tester.post("{delivery}/complaints", no_logo).text_at("verdict") == "minor_defect"

    deal.go_to(33)
    expect deal.day_shown(delivery, "released.at") == 32
    released = deal.agency.get(delivery).body
    deal.rule_together(extra, "blocking_defect")
    expect deal.verdict(extra) == "blocking_defect" and deal.agency.get(delivery).body == released
    deal.fix(extra)
    expect deal.lines() == ["acceptance 8100.00 on day 2", "holdback 900.00 on day 32"]
  })
}

test "a defect from the review keeps the holdback, and a ruling counts from when it's made"
    with scenarios {
  with_server(() => {
    var deal = new_deal()
    (_, delivery) = deal.new_delivery(warranty_order)
    deal.go_to(1)
    defect = complain(deal.tester, delivery, slow_search)
    deal.go_to(2)
    expect deal.accept(delivery).json_at("release_at") == "null"
    expect deal.tester.get(defect).json_at("under_warranty") == "false"

    deal.go_to(3)
    deal.settle(defect, "extra_work")
    expect deal.day_shown(delivery, "release_at") == 32
    deal.go_to(4)
    expect is_refused(
      deal.tester.post("{delivery}/complaints", search_took(900)),
      409,
      "already_ruled",
    )
    second = complain(deal.client, delivery, search_took(900))
    expect deal.day_shown(delivery, "release_at") is none

    deal.go_to(40)
    expect not deal.is_released(delivery)
    deal.settle(second, "minor_defect")
    expect deal.day_shown(delivery, "released.at") == 40
  })
}

test "the client's sponsor may release it sooner, which doesn't shorten the warranty"
    with scenarios {
  with_server(() => {
    var deal = new_deal()
    (_, delivery) = deal.new_delivery(warranty_order)
    complaints = "{delivery}/complaints"
    release = "{delivery}/release"
    deal.go_to(1)
    expect is_refused(deal.client.post(release, ""), 409, "not_accepted")
    deal.go_to(2)
    _ = deal.accept(delivery)
    if each(false, true) {
      expect deal.tester.post(complaints, slow_search).status() == 201
    }

    deal.go_to(3)
    for other in [deal.agency, deal.tester] {
      expect is_refused(other.post(release, ""), 403, "not_allowed")
    }

    expect sign_up("eve").post(release, "").status() == 404
    released = deal.client.post(release, "")
    expect released.status() == 200 and released.body == deal.agency.get(delivery).body
    expect released.text_at("released.by") == "shop-client"
      and deal.day_shown(delivery, "released.at") == 3
    expect released.json_at("release_at") == "null"
    expect deal.lines() == ["acceptance 8100.00 on day 2", "holdback 900.00 on day 3"]
    expect is_refused(deal.client.post(release, ""), 409, "nothing_held")

    deal.go_to(20)
    expect deal.tester.post(complaints, failed_login("iPhone 15")).text_at("verdict")
      == "blocking_defect"
    deal.go_to(33)
    expect deal.agency.get(delivery).body == released.body
    expect deal.lines() == ["acceptance 8100.00 on day 2", "holdback 900.00 on day 3"]
  })
}

const second_order =
  order_of(ChangeBody { price: 333.39, warranty_days: 60 }.setting("search", search_within("500")))

test "each delivery has its own warranty and holdback" with scenarios {
  with_server(() => {
    var deal = new_deal()
    (milestone, delivery) = deal.accepted_delivery(warranty_order)
    complaints = "{delivery}/complaints"
    deal.go_to(3)
    _ = deal.agree(milestone, second_order)
    expect deal.day_shown(delivery, "warranty_until") == 32
    expect deal.tester.post(complaints, search_took(450)).text_at("verdict") == "blocking_defect"

    deal.go_to(4)
    second = deal.deliver(milestone)
    delivered = deal.agency.get(second)
    expect delivered.json_at("amount") == "333.39" and delivered.json_at("holdback") == "33.33"
    expect is_refused(deal.tester.post(complaints, search_took(450)), 409, "superseded")
    expect deal.tester.post(complaints, search_took(600)).text_at("verdict") == "blocking_defect"
    expect deal.agency.get(second).json_at("deadline") == delivered.json_at("deadline")

    deal.go_to(75)
    expect not deal.is_released(delivery)
    expect deal.day_shown(second, "accepted.at") == 14
      and deal.day_shown(second, "released.at") == 74
    expect deal.lines()
      == ["acceptance 8100.00 on day 2", "acceptance 300.06 on day 14", "holdback 33.33 on day 74"]
  })
}

test "a holdback of 0.00 is never released" with scenarios {
  with_server(() => {
    order = each(
      copy first_order,
      order_of(ChangeBody { ..warranty_change, holdback_percent: 0 }),
      order_of(ChangeBody { ..warranty_change, price: 0.09 }),
    )
    var deal = new_deal()
    (_, delivery) = deal.accepted_delivery(order)
    expect deal.agency.get(delivery).json_at("holdback") == "0.00"
      and deal.day_shown(delivery, "release_at") is none
    expect is_refused(deal.client.post("{delivery}/release", ""), 409, "nothing_held")
    deal.go_to(20)
    expect deal.tester.post("{delivery}/complaints", no_logo).status()
      == if order == first_order { 409 } else { 201 }
    deal.go_to(33)
    expect not deal.is_released(delivery) and deal.day_shown(delivery, "release_at") is none
    expect deal.lines() == ["acceptance {deal.agency.get(delivery).json_at("amount")} on day 2"]
  })
}

test "a line has its delivery's fields, and its own amount and time" with scenarios {
  with_server(() => {
    var deal = new_deal()
    (_, delivery) = deal.accepted_delivery(warranty_order)
    deal.go_to(33)
    (shown, page) = (deal.agency.get(delivery), deal.tester.get("{deal.project}/billable"))
    for i, (part, amount, event) in [
      ("acceptance", "8100.00", "accepted"),
      ("holdback", "900.00", "released"),
    ] {
      fields = shown.body.replace("9000.00", amount).trim_suffix("}")
      own = "\"part\":\"{part}\",\"billable_at\":{shown.json_at("{event}.at")}"
      expect page.json_at("items.{i}") == "{fields},{own}}"
    }
  })
}

test "each line is on one page, in the order that they became billable" with scenarios {
  with_server(() => {
    var deal = new_deal()
    _ = deal.accepted_delivery(warranty_order)
    _ = deal.new_delivery(order_of(ChangeBody {
      ..first_change,
      warranty_days: 5,
      holdback_percent: 50,
    }))

    deal.go_to(33)

    (billable, limit) = ("{deal.project}/billable", each(1..=5))
    var amounts = List<Text>(), from: Text = each("", "nonsense", "a.holdback")
    loop {
      page = deal.tester.get("{billable}?limit={limit}&from={from}")
      expect page.int_at("items.size") == min(limit, 4 - amounts.size)
      for i in 0..page.int_at("items.size") {
        amounts.push("{page.text_at("items.{i}.part")} {page.json_at("items.{i}.amount")}")
      }

      expect (page.json_at("next") == "null") == (amounts.size == 4)
      if amounts.size == 4 { break }
      from = page.text_at("next")
    }

    expect amounts
      == ["acceptance 8100.00", "acceptance 4500.00", "holdback 4500.00", "holdback 900.00"]
  })
}

test "another project's cursor says nothing about its lines" with scenarios {
  with_server(() => {
    bank = new_deal("bank")
    _ = bank.accept(bank.new_delivery().1)
    var deal = new_deal()
    (_, delivery) = deal.accepted_delivery(warranty_order)
    cursor = "{deal.agency.get(delivery).text_at("id")}.acceptance"
    expect deal.tester.get("{deal.project}/billable?from={cursor}").int_at("items.size") == 0
    expect log_in("bank-client").get("{bank.project}/billable?from={cursor}").int_at("items.size")
      == 1
  })
}

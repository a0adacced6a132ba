// When a holdback is released, and what's billable before and after.
import server/scenarios { kill, start, wait }
import ./requests {
  ChangeBody, android_crash, failed_again, failed_login, first_change, first_order, no_logo, note,
  order_of, ruling, search_took, search_within, slow_search, warranty_change, warranty_order,
}
import ./scenes {
  Launch, accepted_launch, created, day, is_refused, log_in, new_deal, new_launch, sign_up, time_at,
  with_server,
}

test "silence releases the holdback when the warranty ends" with scenarios {
  with_server(() => {
    var launch = new_launch(warranty_order)
    launch.go_to(9)
    expect launch.shown().json_at("amount") == "9000.00"
    expect launch.shown().json_at("holdback") == "900.00"
    for field in ["warranty_until", "release_at", "released"] {
      expect launch.shown().json_at(field) == "null"
    }

    expect launch.lines().is_empty()
    if each(false, true) {
      kill()
      wait(36 * day)
      start([])
      launch.wait_until(launch.day(45) + 2m)
    } else {
      launch.go_to(10)
      expect time_at(launch.shown(), "warranty_until") == launch.day(40)
      launch.wait_until(launch.day(40) - 1s)
      expect time_at(launch.shown(), "release_at") == launch.day(40) and not launch.is_released()
      expect launch.lines() == ["acceptance 8100.00 on day 10"]
      launch.go_to(40)
    }

    expect is_refused(launch.report(slow_search), 409, "warranty_over")
    shown = launch.shown()
    expect time_at(shown, "accepted.at") == launch.day(10)
    expect time_at(shown, "released.at") == launch.day(40)
      and shown.json_at("released.by") == "null"
    expect shown.json_at("release_at") == "null"
    expect launch.lines() == ["acceptance 8100.00 on day 10", "holdback 900.00 on day 40"]
  })
}

test "a blocking defect keeps the holdback until its fix can't be reopened" with scenarios {
  with_server(() => {
    var launch = accepted_launch(warranty_order)
    launch.go_to(30)
    defect = created("complaints", launch.report(failed_login("iPhone 15")))
    expect launch.day_shown("release_at") is none

    launch.go_to(35)
    fixed = launch.deal.agency.post("{defect}/fix", note("Done"))
    expect launch.day_shown("release_at") == 45
    expect time_at(launch.shown(), "release_at") == time_at(fixed, "reopen_by")
    launch.go_to(44)
    expect launch.tess.post("{defect}/reopen", failed_again).status() == 200
    expect launch.day_shown("release_at") is none
    launch.go_to(46)
    expect launch.deal.agency.post("{defect}/fix", note("Done")).status() == 200
    expect launch.day_shown("release_at") == 56

    launch.go_to(47)
    expect not launch.is_released()
    closes = each(false, true)
    if closes {
      expect launch.tess.post("{defect}/close", note("Fine")).status() == 200
    } else {
      launch.go_to(57)
    }

    expect launch.day_shown("released.at") == if closes { 47 } else { 56 }
    expect launch.shown().json_at("released.by") == "null"
    expect launch.day_shown("warranty_until") == 32
  })
}

test "minor defects, extra work and disputes don't delay a release, and a ruling doesn't undo it"
    with scenarios {
  with_server(() => {
    var launch = accepted_launch(warranty_order)
    launch.go_to(5)
    extra = created("complaints", launch.report(android_crash))
    expect launch.deal.verdict(extra) == "extra_work"
    expect launch.tess.post("{extra}/dispute", note("It's a bug")).status() == 200
    expect launch.report(no_logo).text_at("verdict") == "minor_defect"

    launch.go_to(33)
    expect launch.day_shown("released.at") == 32
    released = launch.shown().body
    for sponsor in [launch.deal.agency, launch.deal.client] {
      expect sponsor.post("{extra}/rule", ruling("blocking_defect")).status() == 200
    }

    expect launch.deal.verdict(extra) == "blocking_defect" and launch.shown().body == released
    expect launch.deal.agency.post("{extra}/fix", note("Done")).status() == 200
    expect launch.lines() == ["acceptance 8100.00 on day 2", "holdback 900.00 on day 32"]
  })
}

test "a defect from the review keeps the holdback, and a ruling counts from when it's made"
    with scenarios {
  with_server(() => {
    var launch = new_launch(warranty_order)
    launch.go_to(1)
    defect = created("complaints", launch.report(slow_search))
    launch.go_to(2)
    expect launch.accept().json_at("release_at") == "null"
    expect launch.tess.get(defect).json_at("under_warranty") == "false"

    launch.go_to(3)
    launch.deal.settle(defect, "extra_work")
    expect launch.day_shown("release_at") == 32
    launch.go_to(4)
    expect is_refused(launch.report(search_took(900)), 409, "already_ruled")
    second = launch.deal.complain(launch.delivery, search_took(900))
    expect launch.day_shown("release_at") is none

    launch.go_to(40)
    expect not launch.is_released()
    launch.deal.settle(second, "minor_defect")
    expect launch.day_shown("released.at") == 40
  })
}

test "the client's sponsor may release it sooner, which doesn't shorten the warranty"
    with scenarios {
  with_server(() => {
    var launch = new_launch(warranty_order)
    release = "{launch.delivery}/release"
    launch.go_to(1)
    expect is_refused(launch.deal.client.post(release, ""), 409, "not_accepted")
    launch.go_to(2)
    _ = launch.accept()
    if each(false, true) { expect launch.report(slow_search).status() == 201 }

    launch.go_to(3)
    for other in [launch.deal.agency, launch.tess] {
      expect is_refused(other.post(release, ""), 403, "not_allowed")
    }

    expect sign_up("eve").post(release, "").status() == 404
    released = launch.deal.client.post(release, "")
    expect released.status() == 200 and released.body == launch.shown().body
    expect released.text_at("released.by") == "shop-client" and launch.day_shown("released.at") == 3
    expect released.json_at("release_at") == "null"
    expect launch.lines() == ["acceptance 8100.00 on day 2", "holdback 900.00 on day 3"]
    expect is_refused(launch.deal.client.post(release, ""), 409, "nothing_held")

    launch.go_to(20)
    expect launch.report(failed_login("iPhone 15")).text_at("verdict") == "blocking_defect"
    launch.go_to(33)
    expect launch.shown().body == released.body
    expect launch.lines() == ["acceptance 8100.00 on day 2", "holdback 900.00 on day 3"]
  })
}

const second_order =
  order_of(ChangeBody { price: 333.39, warranty_days: 60 }.setting("search", search_within("500")))

test "each delivery has its own warranty and holdback" with scenarios {
  with_server(() => {
    var launch = accepted_launch(warranty_order)
    launch.go_to(3)
    _ = launch.deal.agree(launch.milestone, second_order)
    expect launch.day_shown("warranty_until") == 32
    expect launch.report(search_took(450)).text_at("verdict") == "blocking_defect"

    launch.go_to(4)
    second = Launch { ..launch, delivery: launch.deal.deliver(launch.milestone) }
    delivered = second.shown()
    expect delivered.json_at("amount") == "333.39" and delivered.json_at("holdback") == "33.33"
    expect is_refused(launch.report(search_took(450)), 409, "superseded")
    expect launch.report(search_took(600)).text_at("verdict") == "blocking_defect"
    expect second.shown().json_at("deadline") == delivered.json_at("deadline")

    launch.go_to(75)
    expect not launch.is_released()
    launch.delivery = second.delivery
    expect launch.day_shown("accepted.at") == 14 and launch.day_shown("released.at") == 74
    expect launch.lines()
      == ["acceptance 8100.00 on day 2", "acceptance 300.06 on day 14", "holdback 33.33 on day 74"]
  })
}

test "a holdback of 0.00 is never released" with scenarios {
  with_server(() => {
    order = each(
      copy first_order,
      order_of(ChangeBody { ..warranty_change, holdback_percent: 0 }),
      order_of(ChangeBody { ..warranty_change, price: 0.09 }),
    )
    var launch = accepted_launch(order)
    expect launch.shown().json_at("holdback") == "0.00" and launch.day_shown("release_at") is none
    expect is_refused(launch.deal.client.post("{launch.delivery}/release", ""), 409, "nothing_held")
    launch.go_to(20)
    expect launch.report(no_logo).status() == if order == first_order { 409 } else { 201 }
    launch.go_to(33)
    expect not launch.is_released() and launch.day_shown("release_at") is none
    expect launch.lines() == ["acceptance {launch.shown().json_at("amount")} on day 2"]
  })
}

test "a line has its delivery's fields, and its own amount and time" with scenarios {
  with_server(() => {
    var launch = accepted_launch(warranty_order)
    launch.go_to(33)
    (shown, page) = (launch.shown(), launch.tess.get("{launch.deal.project}/billable"))
    for i, (part, amount, event) in [
      ("acceptance", "8100.00", "accepted"),
      ("holdback", "900.00", "released"),
    ] {
      fields = shown.body.replace("9000.00", amount).trim_suffix("}")
      own = "\"part\":\"{part}\",\"billable_at\":{shown.json_at("{event}.at")}"
      expect page.json_at("items.{i}") == "{fields},{own}}"
    }
  })
}

test "each line is on one page, in the order that they became billable" with scenarios {
  with_server(() => {
    var launch = accepted_launch(warranty_order)
    other = launch.deal.new_milestone()
    _ = launch.deal.agree(other, order_of(ChangeBody {
      ..first_change,
      warranty_days: 5,
      holdback_percent: 50,
    }))

    _ = launch.deal.deliver(other)
    launch.go_to(33)

    (billable, limit) = ("{launch.deal.project}/billable", each(1..=5))
    var amounts = List<Text>(), from: Text = each("", "nonsense", "a.holdback")
    loop {
      page = launch.tess.get("{billable}?limit={limit}&from={from}")
      expect page.int_at("items.size") == min(limit, 4 - amounts.size)
      for i in 0..page.int_at("items.size") {
        amounts.push("{page.text_at("items.{i}.part")} {page.json_at("items.{i}.amount")}")
      }

      expect (page.json_at("next") == "null") == (amounts.size == 4)
      if amounts.size == 4 { break }
      from = page.text_at("next")
    }

    expect amounts
      == ["acceptance 8100.00", "acceptance 4500.00", "holdback 4500.00", "holdback 900.00"]
  })
}

test "another project's cursor says nothing about its lines" with scenarios {
  with_server(() => {
    bank = new_deal("bank")
    expect bank.client.post("{bank.new_delivery().1}/accept", "").status() == 200
    launch = accepted_launch(warranty_order)
    cursor = "{launch.shown().text_at("id")}.acceptance"
    expect launch.tess.get("{launch.deal.project}/billable?from={cursor}").int_at("items.size") == 0
    expect log_in("bank-client").get("{bank.project}/billable?from={cursor}").int_at("items.size")
      == 1
  })
}

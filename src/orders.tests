import server/scenarios
import ./requests {
  ChangeBody, android_crash, android_order, first_order, named, note, order_for, order_of,
  report_of, slow_search, warranty_change, warranty_order,
}
import ./scenes { complain, created, is_refused, new_deal, with_server }

test "an order binds only once both sponsors have signed it" with scenarios {
  with_server(() => {
    deal = new_deal()
    milestone = deal.new_milestone()
    order = deal.draft(milestone, first_order)
    expect is_refused(deal.tester.post("{order}/sign", ""), 403, "not_allowed")
    expect deal.agency.post("{order}/sign", "").text_at("agency_signed.by") == "shop-agency"
    expect is_refused(deal.agency.post("{order}/sign", ""), 409, "already_signed")

    // A new sponsor can't supply the other side's signature either.
    heir = deal.hire(deal.agency, "al")
    expect deal.agency.put("{deal.project}/sponsor", named("al")).status() == 200
    expect is_refused(heir.post("{order}/sign", ""), 409, "already_signed")
    expect deal.tester.get(milestone).json_at("order_in_force") == "null"

    expect deal.client.post("{order}/sign", "").text_at("status") == "signed"
    expect "/orders/{deal.tester.get(milestone).text_at("order_in_force")}" == order
    expect is_refused(deal.client.post("{order}/decline", ""), 409, "already_signed")
  })
}

test "a change order amends the terms, and the earlier ones stay on record" with scenarios {
  with_server(() => {
    deal = new_deal()
    milestone = deal.new_milestone()
    (first, second) = (deal.agree(milestone, first_order), deal.agree(milestone, android_order))
    expect deal.client.get(first).json_at("terms.requirements.login.devices") == `["iPhone 15"]`
    expect deal.client.get(second).int_at("terms.requirements.login.devices.size") == 2
    expect deal.client.get(second).text_at("terms.requirements.search.text") == "Search"
    expect deal.client.get(second).json_at("terms.price") == "11500.50"

    listed = deal.client.get("{milestone}/orders")
    expect "/orders/{listed.text_at("items.1.amends")}" == first
    expect listed.json_at("items.1.change.price") == "2500.50"
    expect listed.json_at("items.1.change.set.login")
      == deal.client.get(second).json_at("terms.requirements.login")
  })
}

test "a declined or overtaken order can't be signed" with scenarios {
  with_server(() => {
    deal = new_deal()
    milestone = deal.new_milestone()
    (withdrawn, rival) = (deal.draft(milestone, first_order), deal.draft(milestone, first_order))
    for order in [withdrawn, rival] { expect deal.agency.post("{order}/sign", "").status() == 200 }
    expect deal.agency.post("{withdrawn}/decline", "").text_at("status") == "declined"
    expect is_refused(deal.client.post("{withdrawn}/sign", ""), 409, "declined")

    _ = deal.agree(milestone, first_order)
    expect is_refused(deal.client.post("{rival}/sign", ""), 409, "stale")
  })
}

test "a credit that a delivery has overtaken is stale" with scenarios {
  with_server(() => {
    deal = new_deal()
    milestone = deal.new_milestone()
    _ = deal.agree(milestone, first_order)
    orders = "{milestone}/orders"
    credit = created("orders", deal.client.post(orders, order_of(ChangeBody { price: -500 })))
    extra = created("orders", deal.client.post(orders, order_of(ChangeBody { price: 200 })))
    expect deal.status(credit) == "proposed"
    _ = deal.deliver(milestone)

    expect deal.status(credit) == "stale" and deal.status(extra) == "proposed"
    listed = deal.client.get(orders)
    expect listed.text_at("items.1.status") == "stale"
      and listed.text_at("items.2.status") == "proposed"
    for sponsor in [deal.agency, deal.client] {
      expect is_refused(sponsor.post("{credit}/sign", ""), 409, "stale")
      expect is_refused(sponsor.post("{credit}/decline", ""), 409, "stale")
      expect sponsor.post("{extra}/sign", "").status() == 200
    }

    expect deal.status(extra) == "signed"
  })
}

test "extra work is ordered once, and can't be disputed afterward" with scenarios {
  with_server(() => {
    deal = new_deal()
    (milestone, delivery) = deal.new_delivery()
    deadline = deal.client.get(delivery).text_at("deadline")
    request = complain(deal.client, delivery, android_crash)
    (other_milestone, _) = deal.new_delivery()
    rival = deal.draft(other_milestone, order_for(request))

    order = deal.agree(milestone, order_for(request))
    expect "/orders/{deal.client.get(request).text_at("change_order")}" == order
    expect deal.status(request) == "ordered"
    expect deal.client.get(delivery).text_at("deadline") == deadline
    expect is_refused(deal.agency.post("{rival}/sign", ""), 409, "ordered")
    expect is_refused(deal.client.post("{request}/dispute", note("Too dear")), 409, "ordered")
  })
}

test "an order can't charge for a defect, or for what may turn out to be one" with scenarios {
  with_server(() => {
    deal = new_deal()
    (milestone, delivery) = deal.new_delivery()
    for_defect = order_for(complain(deal.client, delivery, slow_search))
    expect is_refused(deal.agency.post("{milestone}/orders", for_defect), 409, "not_extra_work")

    request = complain(deal.client, delivery, android_crash)
    order = deal.draft(milestone, order_for(request))
    expect deal.client.post("{order}/sign", "").status() == 200
    expect deal.client.post("{request}/dispute", note("On second thoughts")).status() == 200
    expect is_refused(deal.agency.post("{order}/sign", ""), 409, "disputed")
    deal.rule_together(request, "minor_defect")
    expect is_refused(deal.agency.post("{order}/sign", ""), 409, "not_extra_work")

    stranger = new_deal("bank")
    elsewhere = stranger.agency.post("{stranger.new_milestone()}/orders", order_for(request))
    expect is_refused(elsewhere, 400, "unknown_complaint")
  })
}

test "a warranty and a holdback are 0 until they're given, and then they stay" with scenarios {
  with_server(() => {
    deal = new_deal()
    milestone = deal.new_milestone()
    for (body, days, percent) in [
      (copy first_order, 0, 0),
      (order_of(ChangeBody { warranty_days: 365 }), 365, 0),
      (order_of(ChangeBody { holdback_percent: 50 }), 365, 50),
      (copy android_order, 365, 50),
      (order_of(ChangeBody { warranty_days: 0, holdback_percent: 0 }), 0, 0),
    ] {
      order = deal.client.get(deal.agree(milestone, body))
      expect order.int_at("terms.warranty_days") == days
      expect order.int_at("terms.holdback_percent") == percent
    }
  })
}

test "a warranty and a holdback have limits, and a holdback needs a warranty" with scenarios {
  with_server(() => {
    deal = new_deal()
    milestone = deal.new_milestone()
    orders = "{milestone}/orders"
    expect is_refused(
      deal.agency.post(orders, order_of(ChangeBody { ..warranty_change, warranty_days: 0 })),
      400,
      "warranty_needed",
    )

    _ = deal.agree(milestone, warranty_order)
    for change in [
      ChangeBody { warranty_days: 366 },
      ChangeBody { warranty_days: -1 },
      ChangeBody { holdback_percent: 51 },
      ChangeBody { holdback_percent: 2.5 },
      ChangeBody { holdback_percent: -1 },
    ] {
      expect deal.agency.post(orders, order_of(change)).status() == 400
    }

    no_warranty = order_of(ChangeBody { warranty_days: 0 })
    expect is_refused(deal.agency.post(orders, no_warranty), 400, "warranty_needed")
  })
}

test "closing a request doesn't take back a signature on its order" with scenarios {
  with_server(() => {
    deal = new_deal()
    (milestone, delivery) = deal.new_delivery(warranty_order)
    other_milestone = deal.new_milestone()
    _ = deal.agree(other_milestone, warranty_order)
    request = complain(deal.tester, delivery, report_of(none))
    order = deal.draft(milestone, order_for(request, 500))
    rival = deal.draft(other_milestone, order_for(request, 500))
    expect deal.client.post("{order}/sign", "").status() == 200
    expect deal.client.post("{request}/close", note("We don't want this")).status() == 200

    signed = deal.agency.post("{order}/sign", "")
    expect signed.status() == 200 and signed.json_at("terms.price") == "9500.00"
    expect deal.status(request) == "ordered" and deal.status(rival) == "proposed"
    expect is_refused(deal.agency.post("{rival}/sign", ""), 409, "ordered")
    expect deal.agency.post("{rival}/decline", "").status() == 200
  })
}

import server/scenarios { wait }
import ./scenes {
  android_crash, android_order, day, first_order, is_refused, new_deal, no_logo, slow_search,
  with_server,
}

test "a complaint is judged by the terms that were signed before its delivery" with scenarios {
  with_server(() => {
    deal = new_deal()
    milestone = deal.new_milestone()
    first_terms = deal.agree(milestone, first_order)

    // The client signs the change before the delivery, and the agency only afterward.
    change = deal.draft(milestone, android_order)
    expect deal.client.post("{change}/sign", "").status() == 200
    first = deal.deliver(milestone)
    expect deal.agency.post("{change}/sign", "").text_at("status") == "signed"

    early = deal.client.post("{first}/complaints", android_crash)
    expect early.text_at("verdict") == "extra_work" and early.text_at("payer") == "client"
    expect early.text_at("proposed.reason") == "device_not_covered"
    expect "/orders/{early.text_at("proposed.order")}" == first_terms

    expect deal.client.post("{first}/accept", "").status() == 200
    late = deal.client.post("{deal.deliver(milestone)}/complaints", android_crash)
    expect late.text_at("verdict") == "blocking_defect" and late.text_at("payer") == "agency"
    expect deal.client.get("{first}/complaints").text_at("items.0.verdict") == "extra_work"
  })
}

test "a requirement that's dropped after a delivery still counts for it" with scenarios {
  with_server(() => {
    deal = new_deal()
    (milestone, delivery) = deal.new_delivery()
    _ = deal.agree(milestone, `{"note": "Drop it", "change": {"remove": ["search"], "price": 0}}`)
    expect deal.verdict(deal.complain(delivery, slow_search)) == "blocking_defect"
  })
}

test "extra work and minor defects don't stop the clock" with scenarios {
  with_server(() => {
    deal = new_deal()
    (_, delivery) = deal.new_delivery()
    deadline = deal.client.get(delivery).text_at("deadline")
    wait(9 * day)
    expect deal.verdict(deal.complain(delivery, android_crash)) == "extra_work"
    expect deal.verdict(deal.complain(delivery, no_logo)) == "minor_defect"
    wait(day + 1m)
    expect deal.client.get(delivery).text_at("accepted.at") == deadline
    expect is_refused(deal.client.post("{delivery}/complaints", slow_search), 409, "accepted")
  })
}

test "a blocking defect stops the clock for as long as it's open" with scenarios {
  with_server(() => {
    deal = new_deal()
    (_, delivery) = deal.new_delivery()
    expect is_refused(deal.agency.post("{delivery}/complaints", slow_search), 403, "not_allowed")
    wait(10 * day - 1m)
    _ = deal.complain(delivery, slow_search)
    wait(15 * day)
    expect deal.status(delivery) == "paused"
      and deal.client.get(delivery).json_at("deadline") == "null"
  })
}

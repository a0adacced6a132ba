import server/scenarios { kill, start, wait }
import ./requests { ChangeBody, android_order, first_order, note, order_of }
import ./scenes { day, is_refused, new_deal, with_server }

test "silence makes a delivery billable when the review period ends, and no sooner" with scenarios {
  with_server(() => {
    deal = new_deal()
    (_, delivery) = deal.new_delivery()
    deadline = deal.client.get(delivery).text_at("deadline")
    wait(10 * day - 1m)
    expect deal.status(delivery) == "in_review"
    expect deal.agency.get("{deal.project}/billable").int_at("items.size") == 0

    wait(2m)
    billable = deal.agency.get("{deal.project}/billable")
    expect billable.json_at("items.0.amount") == "9000.00"
    expect billable.json_at("items.0.accepted") == "\{\"by\":null,\"at\":\"{deadline}\"}"
    expect is_refused(deal.client.post("{delivery}/accept", ""), 409, "accepted")
  })
}

test "a period that ends while the server is down ends on time" with scenarios {
  with_server(() => {
    deal = new_deal()
    (_, delivery) = deal.new_delivery()
    deadline = deal.client.get(delivery).text_at("deadline")
    kill()
    wait(12 * day)
    start([])
    wait(1m)
    expect deal.client.get(delivery).text_at("accepted.at") == deadline
  })
}

test "the agency delivers what's signed, and the client's sponsor accepts it" with scenarios {
  with_server(() => {
    deal = new_deal()
    milestone = deal.new_milestone()
    deliveries = "{milestone}/deliveries"
    expect deal.agency.post("{deal.draft(milestone, first_order)}/sign", "").status() == 200
    expect is_refused(deal.agency.post(deliveries, note("Early")), 409, "unsigned")
    _ = deal.agree(milestone, first_order)
    expect is_refused(deal.client.post(deliveries, note("Mine")), 403, "not_allowed")

    delivery = deal.deliver(milestone)
    for other in [deal.agency, deal.tester] {
      expect is_refused(other.post("{delivery}/accept", ""), 403, "not_allowed")
    }

    delivered = deal.client.get(delivery).json_at("delivered")
    expect deal.client.post("{delivery}/accept", "").text_at("accepted.by") == "shop-client"
    expect deal.client.get(delivery).json_at("delivered") == delivered
    expect is_refused(deal.agency.post(deliveries, note("Again")), 409, "nothing_to_deliver")
  })
}

test "an order that's signed after a delivery is billed with the next one" with scenarios {
  with_server(() => {
    deal = new_deal()
    (milestone, first) = deal.new_delivery()
    _ = deal.agree(milestone, android_order)
    expect is_refused(deal.agency.post("{milestone}/deliveries", note("More")), 409, "in_review")
    expect deal.client.post("{first}/accept", "").json_at("amount") == "9000.00"
    expect deal.client.post("{deal.deliver(milestone)}/accept", "").json_at("amount") == "2500.50"
    expect deal.client.get("{deal.project}/billable").int_at("items.size") == 2
    expect deal.client.get("{milestone}/deliveries").int_at("items.size") == 2
  })
}

test "a credit can't reach what's been delivered" with scenarios {
  with_server(() => {
    deal = new_deal()
    milestone = deal.new_milestone()
    _ = deal.agree(milestone, first_order)
    credit = order_of(ChangeBody { price: -100 })
    late = deal.draft(milestone, credit)
    _ = deal.deliver(milestone)
    expect is_refused(deal.client.post("{late}/sign", ""), 409, "stale")
    expect is_refused(deal.client.post("{milestone}/orders", credit), 409, "refund")
  })
}

test "a milestone is accepted only while all of its signed work is" with scenarios {
  with_server(() => {
    deal = new_deal()
    milestone = deal.new_milestone()
    expect deal.status(milestone) == "unsigned"
    for order in [first_order, android_order] {
      _ = deal.agree(milestone, order)
      expect deal.status(milestone) == "in_progress"
      _ = deal.deliver(milestone)
      expect deal.status(milestone) == "in_review"
      wait(10 * day + 1m)
      expect deal.client.get("{deal.project}/milestones").text_at("items.0.status") == "accepted"
    }
  })
}

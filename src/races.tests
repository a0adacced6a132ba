// Both sides act at the same time, or the server fails while they do.
import tasks
import time
import server/scenarios { checkpoint, power_loss, start, wait }
import ./requests {
  android_crash, android_order, first_order, note, order_for, ruling, slow_search, warranty_order,
}
import ./scenes { complain, day, is_refused, mark, new_deal, time_at, with_server }

test "of two rival orders that are signed at once, one takes effect" with scenarios {
  with_server(() => {
    deal = new_deal()
    milestone = deal.new_milestone()
    rivals = [deal.draft(milestone, first_order), deal.draft(milestone, first_order)]
    sponsors = [deal.agency, deal.client]
    for i in 0..2 {
      expect sponsors[i].post("{rivals[i]}/sign", "").status() == 200
    }

    replies = simulate(
      only: [],
      () => tasks.map_index(2, i => sponsors[1 - i].post("{rivals[i]}/sign", "")),
    )
    expect replies.map(reply => reply.status()).sorted() == [200, 409]
    expect rivals.map(order => deal.status(order)).sorted() == ["signed", "stale"]
  })
}

test "a delivery that races an order is judged and billed by the same terms" with scenarios {
  with_server(() => {
    deal = new_deal()
    milestone = deal.new_milestone()
    _ = deal.agree(milestone, first_order)
    change = deal.draft(milestone, android_order)
    expect deal.agency.post("{change}/sign", "").status() == 200

    // The agency also clicks twice.
    replies = simulate(only: [], () => tasks.map_index(3, i => {
      if i == 1 {
        deal.client.post("{change}/sign", "")
      } else {
        deal.agency.post("{milestone}/deliveries", note("Build"))
      }
    }))

    expect replies.map(reply => reply.status()).sorted() == [200, 201, 409]

    delivery = "/deliveries/{deal.client.get(milestone).text_at("latest_delivery")}"
    outcome = (
      deal.client.get(delivery).json_at("amount"),
      deal.verdict(complain(deal.client, delivery, android_crash)),
    )
    expect outcome == ("9000.00", "extra_work") or outcome == ("11500.50", "blocking_defect")
  })
}

test "a defect that's reported as another is closed keeps the review paused" with scenarios {
  with_server(() => {
    deal = new_deal()
    (_, delivery) = deal.new_delivery()
    first = complain(deal.client, delivery, slow_search)
    replies = simulate(only: [], () => tasks.map_index(2, i => {
      if i == 0 {
        deal.client.post("{first}/close", note("Fine"))
      } else {
        deal.tester.post("{delivery}/complaints", slow_search)
      }
    }))

    expect replies.map(reply => reply.status()) == [200, 201]
    wait(11 * day)
    expect deal.status(delivery) == "paused"
  })
}

test "a repeat that races the second ruling is filed before it, or refused" with scenarios {
  with_server(() => {
    deal = new_deal()
    (_, delivery) = deal.new_delivery()
    first = complain(deal.client, delivery, slow_search)
    expect deal.agency.post("{first}/dispute", note("Why")).status() == 200
    expect deal.agency.post("{first}/rule", ruling("extra_work")).status() == 200
    replies = simulate(only: [], () => tasks.map_index(2, i => {
      if i == 0 {
        deal.client.post("{first}/rule", ruling("extra_work"))
      } else {
        deal.tester.post("{delivery}/complaints", slow_search)
      }
    }))

    expect replies[0].status() == 200
    if deal.has_deadline(delivery) {
      expect is_refused(replies[1], 409, "already_ruled")
    } else {
      ruled_at = deal.client.get("{first}/history").text_at("items.2.taken.at")
      expect time.parse(replies[1].text_at("filed.at")) is some(filed)
        and time.parse(ruled_at) is some(ruled)
        and filed <= ruled
    }
  })
}

test "whatever fails, a complaint is saved once, together with its pause" with scenarios {
  with_server(() => {
    deal = new_deal()
    (_, delivery) = deal.new_delivery()
    (client, complaints) =
      (deal.client.with_header("idempotency-key", "slow-search"), "{delivery}/complaints")
    first_try = simulate(() => client.post(complaints, slow_search))

    saved = deal.agency.get(complaints).int_at("items.size")
    expect deal.status(delivery) == if saved == 1 { "paused" } else { "in_review" }
    if first_try.end is :status(201) { expect saved == 1 }

    _ = complain(client, delivery, slow_search)
    power_loss()
    start([])
    expect deal.agency.get(complaints).int_at("items.size") == 1
      and deal.status(delivery) == "paused"
  })
}

test "whatever fails at the deadline, the delivery is billable once" with scenarios {
  with_server(() => {
    deal = new_deal()
    (_, delivery) = deal.new_delivery()
    deadline = deal.client.get(delivery).text_at("deadline")
    wait(10 * day - 2s)
    simulate(() => wait(5s))
    wait(1h)
    billable = deal.agency.get("{deal.project}/billable")
    expect billable.int_at("items.size") == 1
      and billable.text_at("items.0.accepted.at") == deadline
  })
}

test "of a release, a second one and the last defect's closing, one releases the holdback"
    with scenarios {
  with_server(() => {
    var deal = new_deal()
    (_, delivery) = deal.accepted_delivery(warranty_order)
    defect = complain(deal.tester, delivery, slow_search)
    deal.go_to(33)
    replies = simulate(only: [], () => tasks.map_index(3, i => {
      if i == 0 {
        deal.tester.post("{defect}/close", note("Fine"))
      } else {
        deal.client.post("{delivery}/release", "")
      }
    }))

    by_sponsor = deal.agency.get(delivery).json_at("released.by") != "null"
    expect replies.map(reply => reply.status()).sorted()
      == if by_sponsor { [200, 200, 409] } else { [200, 409, 409] }
    expect deal.lines() == ["acceptance 8100.00 on day 2", "holdback 900.00 on day 33"]
  })
}

test "whatever fails at the warranty's end, either a defect is filed or the holdback is released"
    with scenarios {
  with_server(() => {
    var deal = new_deal()
    (_, delivery) = deal.accepted_delivery(warranty_order)
    complaints = "{delivery}/complaints"
    end = time_at(deal.agency.get(delivery), "warranty_until")
    deal.wait_until(end - 1m)
    wait(end - Moment.from_ms(checkpoint().at) - 5ms)
    filed = simulate(() => deal.tester.post(complaints, slow_search))
    wait(1h)

    saved = deal.tester.get(complaints).int_at("items.size")
    if filed.end is :status(201) { expect saved == 1 }
    expect deal.lines().size == 2 - saved
    if saved == 0 {
      expect time_at(deal.agency.get(delivery), "released.at") == end
    }
  })
}

test "of two defects that are marked as each other's duplicates at once, one stays open"
    with scenarios {
  with_server(() => {
    deal = new_deal()
    (_, delivery) = deal.new_delivery()
    defects = [
      complain(deal.client, delivery, slow_search),
      complain(deal.client, delivery, slow_search),
    ]
    people = [deal.agency, deal.client]
    replies =
      simulate(only: [], () => tasks.map_index(2, i => mark(people[i], defects[i], defects[1 - i])))
    expect replies.map(reply => reply.status()).sorted() == [200, 409]
    expect defects.map(defect => deal.status(defect)).sorted() == ["duplicate", "open"]
    expect not deal.has_deadline(delivery)
  })
}

test "a complaint that's marked as its order is signed is either a duplicate or charged for"
    with scenarios {
  with_server(() => {
    deal = new_deal()
    (milestone, delivery) = deal.new_delivery()
    first = complain(deal.client, delivery, android_crash)
    repeat = complain(deal.client, delivery, android_crash)
    order = deal.draft(milestone, order_for(repeat))
    expect deal.agency.post("{order}/sign", "").status() == 200
    replies = simulate(only: [], () => tasks.map_index(2, i => {
      if i == 0 { mark(deal.agency, repeat, first) } else { deal.client.post("{order}/sign", "") }
    }))

    expect replies.map(reply => reply.status()).sorted() == [200, 409]
    outcome = (deal.status(repeat), deal.status(order))
    expect outcome == ("duplicate", "proposed") or outcome == ("ordered", "signed")
  })
}

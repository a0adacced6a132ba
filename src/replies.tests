// What's saved is proved right, but a reply could still show something else.
import server/scenarios { wait }
import ./requests { first_order, measured, no_logo, note, report_of, retest, ruling, slow_search }
import ./scenes { complain, day, new_deal, time_at, with_server }

test "an order shows who drafted, signed and declined it" with scenarios {
  with_server(() => {
    deal = new_deal()
    body = deal.tester.post("{deal.new_milestone()}/orders", first_order)
    order = "/orders/{body.text_at("id")}"
    expect body.text_at("drafted.by") == "shop-tester" and body.text_at("note") == "Version 1"

    signed = deal.client.post("{order}/sign", "")
    expect signed.text_at("client_signed.by") == "shop-client"
    expect signed.json_at("agency_signed") == "null" and signed.json_at("declined") == "null"
    expect deal.agency.post("{order}/decline", "").text_at("declined.by") == "shop-agency"
  })
}

test "a delivery shows its bill, and the time that's left to review it" with scenarios {
  with_server(() => {
    deal = new_deal()
    (_, delivery) = deal.new_delivery()
    shown = deal.client.get(delivery)
    expect shown.json_at("amount") == "9000.00" and shown.text_at("currency") == "EUR"
    expect shown.text_at("note") == "A new build" and shown.text_at("delivered.by") == "shop-agency"
    began = time_at(shown, "delivered.at")
    expect time_at(shown, "deadline") == began + 10 * day

    wait(4 * day)
    paused = time_at(deal.client.post("{delivery}/complaints", slow_search), "filed.at")
    wait(3 * day)
    left = deal.client.get(delivery).json_at("seconds_left")
    expect left.to_float()?.floor() == F64((10 * day - (paused - began)).seconds())
  })
}

test "a complaint shows what was reported, and each step since" with scenarios {
  with_server(() => {
    deal = new_deal()
    (_, delivery) = deal.new_delivery()
    complaint = complain(deal.client, delivery, report_of("search", measured("450"), "iPad"))
    expect deal.agency.get(complaint).json_at("report")
      == `{"requirement":"search","device":"iPad","result":{"measured":{"value":450.000000,"unit":"ms"}}}`

    wait(day)
    reopen_by = time_at(deal.agency.post("{complaint}/fix", note("Done")), "reopen_by")
    expect deal.client.post("{complaint}/reopen", retest(400)).json_at("reopen_by") == "null"
    expect deal.agency.post("{complaint}/dispute", note("Why")).status() == 200
    expect deal.client.post("{complaint}/rule", ruling("minor_defect")).status() == 200

    history = deal.agency.get("{complaint}/history")
    expect reopen_by == time_at(history, "items.0.taken.at") + 10 * day
    expect List.filled_by(history.int_at("items.size"), i => history.json_at("items.{i}.step")) == [
      `"fix"`,
      `{"reopen":{"measured":{"value":400.000000,"unit":"ms"}}}`,
      `"dispute"`,
      `{"rule":"minor_defect"}`,
    ]
  })
}

test "the billable list has the project's accepted deliveries, each once" with scenarios {
  with_server(() => {
    (deal, bank) = (new_deal(), new_deal("bank"))
    _ = bank.accept(bank.new_delivery().1)
    (silent, paused) = (deal.new_delivery().1, deal.new_delivery().1)
    _ = (complain(deal.client, silent, no_logo), complain(deal.client, paused, slow_search))
    wait(day)
    (early, _running) = (deal.new_delivery().1, deal.new_delivery().1)
    defect = complain(deal.client, early, slow_search)
    _ = deal.accept(early)
    wait(9 * day + 1m)
    deal.fix(defect)

    first = deal.agency.get("{deal.project}/billable?limit=1")
    rest = deal.agency.get("{deal.project}/billable?from={first.text_at("next")}")
    expect [first, rest].map(page => "/deliveries/{page.text_at("items.0.id")}") == [early, silent]
    expect rest.int_at("items.size") == 1 and rest.json_at("next") == "null"
  })
}

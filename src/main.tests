// These tests find every route by themselves.
import server/access_test { Customer }
import server/request_search
import server/scenarios { anonymous }
import server/two_worlds
import ./requests {
  android_crash, android_order, measured, named, note, order_for, project_body, report_of, retest,
  ruling, slow_search, warranty_order,
}
import ./scenes { complain, created, log_in, mark, new_deal, sign_up, with_server }

// A customer is one project, with the people of both its sides.
fn set_up_customer(name: Str) -> Customer {
  deal = new_deal(name)
  (developer, tester) = (deal.hire(deal.agency, "{name}-dev"), deal.tester)
  (spare, temp) = (log_in("{name}-agency"), deal.hire(deal.client, "{name}-temp"))
  _ = deal.hire(deal.agency, "{name}-intern")
  expect deal.agency.delete("{deal.project}/people/{name}-intern").status() == 200
  expect deal.agency.put("{deal.project}/sponsor", named("{name}-agency")).status() == 200
  milestone = deal.new_milestone("{name} beta")
  _ = deal.agree(milestone, warranty_order)
  delivery = deal.deliver(milestone)
  minor = complain(deal.client, delivery, report_of("logo", note: name))
  expect developer.post("{minor}/fix", note(name)).status() == 200
  extra = complain(deal.client, delivery, android_crash)
  _ = deal.accept(delivery)
  _ = complain(deal.client, delivery, report_of("search", measured("450"), note: name))
  _ = deal.agree(milestone, android_order)
  second = deal.deliver(milestone)
  defect = complain(deal.client, second, report_of("search", measured("450"), note: name))
  expect mark(developer, complain(deal.client, second, slow_search), defect).status() == 200
  _ = complain(deal.client, second, slow_search)
  expect developer.post("{defect}/fix", note(name)).status() == 200
  expect tester.post("{defect}/reopen", retest(400)).status() == 200
  expect developer.post("{defect}/dispute", note(name)).status() == 200
  expect deal.agency.post("{defect}/rule", ruling("extra_work")).status() == 200
  expect deal.client.post("{deal.draft(milestone, android_order)}/decline", "").status() == 200
  _ = deal.draft(milestone, order_for(extra))
  Customer {
    people: [deal.agency, deal.client, developer, tester],
    leavers: [
      (spare, spare.new_request("POST", "/logout", "")),
      (temp, deal.client.new_request("DELETE", "{deal.project}/people/{name}-temp", "")),
    ],
  }
}

test "each route keeps projects apart" with scenarios {
  set_time_limit(5m)

  // An account's name isn't a secret: anyone can be asked to join a project.
  access_test.run(with_server, set_up_customer, [
    :shared_input("POST /projects", "client_sponsor"),
    :shared_input("POST /projects/:id/people", "name"),
  ])
}

// This fails if a request breaks a rule in state.stet, causes a panic or gets a 500.
test "no sequence of requests breaks a rule" (seed: request_search.Seed) with scenarios {
  request_search.run(with_server, seed, set_up_customer)
}

test "an outsider can't tell what happens on a project" with scenarios {
  set_time_limit(5m)
  two_worlds.run(with_server, worlds => {
    (deal, bank) = (new_deal(), new_deal("bank"))
    (milestone, delivery) = deal.new_delivery()
    (bank_milestone, bank_delivery) = bank.new_delivery()
    bank_complaint = complain(bank.client, bank_delivery, slow_search)
    leaver = deal.hire(deal.client, "lee")
    expect deal.client.delete("{deal.project}/people/lee").status() == 200

    outsiders = [bank.agency, leaver, anonymous()]
    owner = deal.client
    _ = worlds.secretly(
      owner,
      outsiders,
      () => owner.post("/projects", project_body("Next", "shop-agency")),
    )
    order = worlds.secretly(owner, outsiders, () => owner.post("{milestone}/orders", android_order))
    complaint =
      worlds.secretly(owner, outsiders, () => owner.post("{delivery}/complaints", slow_search))
    _ = worlds.secretly(owner, outsiders, () => owner.post("{delivery}/accept", ""))

    // The test makes up the outsiders' other requests, and compares all of their replies.
    for outsider in outsiders {
      _ = outsider.post("{created("orders", order)}/decline", "")
      _ = outsider.post("{delivery}/release", "")
      _ = outsider.post("{created("complaints", complaint)}/reopen", retest(400))
      _ = outsider.post("{bank_milestone}/orders", order_for(created("complaints", complaint)))
      _ = mark(outsider, bank_complaint, created("complaints", complaint))
      _ = mark(outsider, created("complaints", complaint), bank_complaint)
    }
  })
}

test "an outsider can't tell what happens under a warranty" with scenarios {
  set_time_limit(5m)
  two_worlds.run(with_server, worlds => {
    deal = new_deal()
    (_, delivery) = deal.new_delivery(warranty_order)
    _ = deal.accept(delivery)
    (owner, outsiders) = (deal.client, [sign_up("eve"), anonymous()])
    complaint = worlds.secretly(
      owner,
      outsiders,
      () => deal.tester.post("{delivery}/complaints", slow_search),
    )
    _ = worlds.secretly(owner, outsiders, () => owner.post("{delivery}/release", ""))
    order = deal.agency.get(delivery).text_at("order")
    for outsider in outsiders {
      _ = outsider.post("/orders/{order}/decline", "")
      _ = outsider.post("{created("complaints", complaint)}/reopen", retest(400))
      _ = mark(outsider, created("complaints", complaint), created("complaints", complaint))
    }
  })
}

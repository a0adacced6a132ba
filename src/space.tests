// What a full server still takes. test/full.stet fills a real one, and uses up a quota.
import runtime { simulate_memory_shortage }
import server/scenarios
import ./scenes { failed_login, new_deal, note, search_took, with_server }

const failed_again = `{"note": "Still broken", "result": "failed"}`

test "a full server takes the reopening that stops the clock, and no more" with scenarios {
  with_server(() => {
    deal = new_deal()
    delivery = deal.two_phone_delivery()
    defect = deal.complain(delivery, failed_login("iPhone 15"))
    expect deal.agency.post("{defect}/fix", note("Done")).status() == 200

    simulate_memory_shortage(true)
    expect deal.client.post("{delivery}/complaints", failed_again).status() == 507
    expect deal.client.post("{defect}/reopen", failed_again).status() == 200
    expect deal.status(delivery) == "paused" and not deal.has_deadline(delivery)
    expect deal.client.post("{delivery}/complaints", search_took(450)).status() == 507
  })
}

test "a full server takes a blocking defect, but not extra work" with scenarios {
  with_server(() => {
    deal = new_deal()
    (delivery, tess) = (deal.two_phone_delivery(), deal.hire(deal.client, "tess"))

    simulate_memory_shortage(true)
    expect tess.post("{delivery}/complaints", search_took(250)).status() == 507
    expect tess.post("{delivery}/complaints", search_took(450)).status() == 201
    expect deal.status(delivery) == "paused"
  })
}

// What a full server still takes. test/full.stet fills a real one, and uses up a quota.
import runtime { simulate_memory_shortage }
import server/scenarios
import ./judging { Verdict }
import ./scenes {
  failed_login, new_deal, no_logo, note, ruling, search_took, slow_search, with_server,
}

const failed_again = `{"note": "Still broken", "result": "failed"}`

test "a full server takes the reopening that stops the clock, and no more" with scenarios {
  with_server(() => {
    deal = new_deal()
    delivery = deal.two_phone_delivery()
    defect = deal.complain(delivery, failed_login("iPhone 15"))
    expect deal.agency.post("{defect}/fix", note("Done")).status() == 200

    simulate_memory_shortage(true)
    expect deal.client.post("{delivery}/complaints", failed_again).status() == 507
    expect deal.client.post("{defect}/reopen", failed_again).status() == 200
    expect deal.status(delivery) == "paused" and not deal.has_deadline(delivery)
    expect deal.client.post("{delivery}/complaints", search_took(450)).status() == 507
  })
}

test "a full server takes a blocking defect, but not extra work" with scenarios {
  with_server(() => {
    deal = new_deal()
    (delivery, tess) = (deal.two_phone_delivery(), deal.hire(deal.client, "tess"))

    simulate_memory_shortage(true)
    expect tess.post("{delivery}/complaints", search_took(250)).status() == 507
    expect tess.post("{delivery}/complaints", search_took(450)).status() == 201
    expect deal.status(delivery) == "paused"
  })
}

// The ways to write about a delivery or its complaint. To `rule` is to give the second ruling.
type Write = file | fix | reopen | close | dispute | rule

// Where the complaint, and so the clock, stands before that.
type Stage = open | fixed | fixed_beside_a_defect | fixed_and_accepted

fn report_for(verdict: Verdict) -> Text {
  match verdict {
    :blocking_defect => slow_search
    :minor_defect => no_logo
    :extra_work => search_took(250)
  }
}

test "a full server takes just the client's reports of blocking defects that end a deadline"
    with scenarios {
  set_time_limit(5m)
  with_server(() => {
    (write, stage, verdict) = (each(Write.all), each(Stage.all), each(Verdict.all))
    deal = new_deal()
    (_, delivery) = deal.new_delivery()
    complaint = deal.complain(delivery, report_for(verdict))
    if stage is not :open { _ = deal.agency.post("{complaint}/fix", note("Done")) }
    if stage is :fixed_beside_a_defect { _ = deal.complain(delivery, slow_search) }
    if stage is :fixed_and_accepted { _ = deal.client.post("{delivery}/accept", "") }
    if write is :rule {
      _ = deal.client.post("{complaint}/dispute", note("It blocks us"))
      _ = deal.agency.post("{complaint}/rule", ruling("blocking_defect"))
    }

    (sender, path, body) = match write {
      :file => (deal.client, "{delivery}/complaints", report_for(verdict))
      :fix => (deal.agency, "{complaint}/fix", note("Done"))
      :reopen => (deal.client, "{complaint}/reopen", copy failed_again)
      :close | :dispute => (deal.client, "{complaint}/{write.name}", note("Why"))
      :rule => (deal.client, "{complaint}/rule", ruling("blocking_defect"))
    }

    is_urgent =
      write is :file | :reopen and verdict is :blocking_defect and deal.has_deadline(delivery)
    simulate_memory_shortage(true)
    status = sender.post(path, body).status()
    simulate_memory_shortage(false)
    if is_urgent {
      expect status is 200 | 201 and not deal.has_deadline(delivery)
    } else {
      // It's refused for lack of room, unless it would have been refused anyway.
      expect status == if sender.post(path, body).status() == 409 { 409 } else { 507 }
    }
  })
}

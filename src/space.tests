// What a full server still takes. test/full.stet fills a real one, and uses up a quota.
import runtime { simulate_memory_shortage }
import server/scenarios { wait }
import ./judging { Verdict }
import ./requests {
  ChangeBody, duplicate_of, failed_again, failed_login, first_change, first_order, no_logo, note,
  order_of, ruling, search_took, slow_search, two_phone_order, warranty_order,
}
import ./scenes { Deal, complain, day, new_deal, with_server }

test "a full server takes the reopening that stops the clock, and no more" with scenarios {
  with_server(() => {
    deal = new_deal()
    (_, delivery) = deal.new_delivery(two_phone_order)
    complaints = "{delivery}/complaints"
    defect = complain(deal.client, delivery, failed_login("iPhone 15"))
    deal.fix(defect)

    simulate_memory_shortage(true)
    expect deal.client.post(complaints, failed_again).status() == 507
    expect deal.client.post("{defect}/reopen", failed_again).status() == 200
    expect deal.status(delivery) == "paused" and not deal.has_deadline(delivery)
    expect deal.client.post(complaints, search_took(450)).status() == 507
  })
}

test "a full server takes a blocking defect, but not extra work" with scenarios {
  with_server(() => {
    deal = new_deal()
    (_, delivery) = deal.new_delivery(two_phone_order)
    complaints = "{delivery}/complaints"

    simulate_memory_shortage(true)
    expect deal.tester.post(complaints, search_took(250)).status() == 507
    expect deal.tester.post(complaints, search_took(450)).status() == 201
    expect deal.status(delivery) == "paused"
  })
}

test "a full server takes the blocking defect that stops a release, and no more" with scenarios {
  with_server(() => {
    var deal = new_deal()
    (_, delivery) = deal.accepted_delivery(warranty_order)
    complaints = "{delivery}/complaints"
    deal.go_to(5)
    simulate_memory_shortage(true)
    expect deal.tester.post(complaints, no_logo).status() == 507
    expect deal.tester.post(complaints, failed_login("iPhone 15")).status() == 201
    expect deal.day_shown(delivery, "release_at") is none
    expect deal.tester.post(complaints, slow_search).status() == 507

    simulate_memory_shortage(false)
    deal.go_to(33)
    expect deal.lines() == ["acceptance 8100.00 on day 2"]
  })
}

test "a full server still accepts a delivery, and releases its holdback" with scenarios {
  with_server(() => {
    change = ChangeBody { ..first_change, warranty_days: 5, holdback_percent: each(0.0, 10.0) }
    deal = new_deal()
    (_, delivery) = deal.new_delivery(order_of(change))
    has_holdback = deal.agency.get(delivery).json_at("holdback") != "0.00"
    simulate_memory_shortage(true)
    if each(false, true) { _ = deal.accept(delivery) }
    wait(10 * day + 1m)
    expect deal.status(delivery) == "accepted"
    wait(5 * day)
    expect deal.is_released(delivery) == has_holdback
  })
}

// The ways to write about a delivery or its complaint. To `rule` is to give the second ruling.
type Write = file | fix | reopen | close | dispute | rule | duplicate

// Where the complaint, and so the clock, stands before that.
type Stage = open | fixed | fixed_beside_a_defect | fixed_and_accepted

fn report_for(verdict: Verdict) -> Text {
  match verdict {
    :blocking_defect => slow_search
    :minor_defect => no_logo
    :extra_work => search_took(250)
  }
}

fn is_counting_down(deal: Deal, delivery: Str) -> Bool {
  ["deadline", "release_at"].any(field => deal.day_shown(delivery, field) is not none)
}

test "a full server takes just the client's reports of blocking defects that are urgent"
    with scenarios {
  set_time_limit(5m)
  with_server(() => {
    (write, stage, verdict) = (each(Write.all), each(Stage.all), each(Verdict.all))
    is_under_warranty = each(false, true)
    deal = new_deal()
    (_, delivery) =
      deal.new_delivery(if is_under_warranty { warranty_order } else { copy first_order })
    if is_under_warranty and stage is not :fixed_and_accepted { _ = deal.accept(delivery) }
    complaint = complain(deal.client, delivery, report_for(verdict))
    repeat = if write is :duplicate {
      complain(deal.client, delivery, report_for(verdict))
    } else {
      ""
    }

    if stage is not :open { _ = deal.agency.post("{complaint}/fix", note("Done")) }
    if stage is :fixed_beside_a_defect { _ = complain(deal.client, delivery, slow_search) }
    if stage is :fixed_and_accepted { _ = deal.client.post("{delivery}/accept", "") }
    if write is :rule {
      _ = deal.client.post("{complaint}/dispute", note("It blocks us"))
      _ = deal.agency.post("{complaint}/rule", ruling("blocking_defect"))
    }

    (sender, path, body) = match write {
      :file => (deal.client, "{delivery}/complaints", report_for(verdict))
      :fix => (deal.agency, "{complaint}/fix", note("Done"))
      :reopen => (deal.client, "{complaint}/reopen", copy failed_again)
      :close | :dispute => (deal.client, "{complaint}/{write.name}", note("Why"))
      :rule => (deal.client, "{complaint}/rule", ruling("blocking_defect"))
      :duplicate => (deal.client, "{repeat}/duplicate", duplicate_of(complaint))
    }

    is_urgent =
      write is :file | :reopen and verdict is :blocking_defect and is_counting_down(deal, delivery)
    simulate_memory_shortage(true)
    status = sender.post(path, body).status()
    simulate_memory_shortage(false)
    if is_urgent {
      expect status is 200 | 201 and not is_counting_down(deal, delivery)
    } else {
      // It's refused for lack of room, unless it would have been refused anyway.
      expect status == if sender.post(path, body).status() == 409 { 409 } else { 507 }
    }
  })
}

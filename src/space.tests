// What a full server still takes. test/full.stet fills a real one, and uses up a quota.
import runtime { simulate_memory_shortage }
import server/scenarios { wait }
import ./judging { Verdict }
import ./requests {
  ChangeBody, duplicate_of, failed_again, failed_login, first_change, first_order, no_logo, note,
  order_of, ruling, search_took, slow_search, warranty_order,
}
import ./scenes { Launch, accepted_launch, day, new_deal, new_launch, with_server }

test "a full server takes the reopening that stops the clock, and no more" with scenarios {
  with_server(() => {
    deal = new_deal()
    delivery = deal.two_phone_delivery()
    defect = deal.complain(delivery, failed_login("iPhone 15"))
    expect deal.agency.post("{defect}/fix", note("Done")).status() == 200

    simulate_memory_shortage(true)
    expect deal.client.post("{delivery}/complaints", failed_again).status() == 507
    expect deal.client.post("{defect}/reopen", failed_again).status() == 200
    expect deal.status(delivery) == "paused" and not deal.has_deadline(delivery)
    expect deal.client.post("{delivery}/complaints", search_took(450)).status() == 507
  })
}

test "a full server takes a blocking defect, but not extra work" with scenarios {
  with_server(() => {
    deal = new_deal()
    (delivery, tess) = (deal.two_phone_delivery(), deal.hire(deal.client, "tess"))

    simulate_memory_shortage(true)
    expect tess.post("{delivery}/complaints", search_took(250)).status() == 507
    expect tess.post("{delivery}/complaints", search_took(450)).status() == 201
    expect deal.status(delivery) == "paused"
  })
}

test "a full server takes the blocking defect that stops a release, and no more" with scenarios {
  with_server(() => {
    var launch = accepted_launch(warranty_order)
    launch.go_to(5)
    simulate_memory_shortage(true)
    expect launch.report(no_logo).status() == 507
    expect launch.report(failed_login("iPhone 15")).status() == 201
    expect launch.day_shown("release_at") is none
    expect launch.report(slow_search).status() == 507

    simulate_memory_shortage(false)
    launch.go_to(33)
    expect launch.lines() == ["acceptance 8100.00 on day 2"]
  })
}

test "a full server still accepts a delivery, and releases its holdback" with scenarios {
  with_server(() => {
    launch = new_launch(order_of(ChangeBody {
      ..first_change,
      warranty_days: 5,
      holdback_percent: each(0.0, 10.0),
    }))

    has_holdback = launch.shown().json_at("holdback") != "0.00"
    simulate_memory_shortage(true)
    if each(false, true) { _ = launch.accept() }
    wait(10 * day + 1m)
    expect launch.deal.status(launch.delivery) == "accepted"
    wait(5 * day)
    expect launch.is_released() == has_holdback
  })
}

// The ways to write about a delivery or its complaint. To `rule` is to give the second ruling.
type Write = file | fix | reopen | close | dispute | rule | duplicate

// Where the complaint, and so the clock, stands before that.
type Stage = open | fixed | fixed_beside_a_defect | fixed_and_accepted

fn report_for(verdict: Verdict) -> Text {
  match verdict {
    :blocking_defect => slow_search
    :minor_defect => no_logo
    :extra_work => search_took(250)
  }
}

fn is_counting_down(launch: Launch) -> Bool {
  ["deadline", "release_at"].any(field => launch.day_shown(field) is not none)
}

test "a full server takes just the client's reports of blocking defects that are urgent"
    with scenarios {
  set_time_limit(5m)
  with_server(() => {
    (write, stage, verdict) = (each(Write.all), each(Stage.all), each(Verdict.all))
    is_under_warranty = each(false, true)
    launch = new_launch(if is_under_warranty { warranty_order } else { copy first_order })
    (deal, delivery) = (launch.deal, launch.delivery)
    if is_under_warranty and stage is not :fixed_and_accepted { _ = launch.accept() }
    complaint = deal.complain(delivery, report_for(verdict))
    repeat = if write is :duplicate { deal.complain(delivery, report_for(verdict)) } else { "" }
    if stage is not :open { _ = deal.agency.post("{complaint}/fix", note("Done")) }
    if stage is :fixed_beside_a_defect { _ = deal.complain(delivery, slow_search) }
    if stage is :fixed_and_accepted { _ = deal.client.post("{delivery}/accept", "") }
    if write is :rule {
      _ = deal.client.post("{complaint}/dispute", note("It blocks us"))
      _ = deal.agency.post("{complaint}/rule", ruling("blocking_defect"))
    }

    (sender, path, body) = match write {
      :file => (deal.client, "{delivery}/complaints", report_for(verdict))
      :fix => (deal.agency, "{complaint}/fix", note("Done"))
      :reopen => (deal.client, "{complaint}/reopen", copy failed_again)
      :close | :dispute => (deal.client, "{complaint}/{write.name}", note("Why"))
      :rule => (deal.client, "{complaint}/rule", ruling("blocking_defect"))
      :duplicate => (deal.client, "{repeat}/duplicate", duplicate_of(complaint))
    }

    is_urgent =
      write is :file | :reopen and verdict is :blocking_defect and is_counting_down(launch)
    simulate_memory_shortage(true)
    status = sender.post(path, body).status()
    simulate_memory_shortage(false)
    if is_urgent {
      expect status is 200 | 201 and not is_counting_down(launch)
    } else {
      // It's refused for lack of room, unless it would have been refused anyway.
      expect status == if sender.post(path, body).status() == 409 { 409 } else { 507 }
    }
  })
}

// Sends the built server the largest inputs that it allows, and fills its quotas.
import error
import json { Json }
import ./deals { new_deal, requirement }
import ./server { Made, join, over_limit, until_refused, with_server }

data Listed is Json { items: List<Made>, next: Text? }

fn longest_note() -> json.Writer { json.object().put("note", "n".repeat(4000)) }

// An order that nearly fills a request, with the most devices that a requirement may list.
fn large_order(batch: Int) -> Text {
  devices = List.filled_by(100, i => "{i}".pad_start(200, 'd'))
  one = requirement("t".repeat(4000), devices)
  set = json.object().put("a{batch}", one).put("b{batch}", one).finish_raw()
  change = json.object()
    .put("set", set)
    .put("review_days", 365)
    .put("price", 40_000_000_000)
    .put("warranty_days", 365)
    .put("holdback_percent", 50)
  longest_note().put("change", change.finish_raw()).finish()
}

// Counts the items on all of a list's pages.
fn count(get_page: fn(Str) -> Listed fails error.Error) -> Int {
  var total = 0, from: Text = ""
  loop {
    page = get_page(from)
    total += page.items.size
    from = page.next else return total
  }
}

fn reach_every_limit() {
  title = "t".repeat(200)
  deal = new_deal("shop", title)
  (agency, client, project) = (deal.agency, deal.client, deal.project)
  milestone = deal.new_milestone(title)
  orders =
    until_refused(over_limit, most: 20, send: batch => deal.agree(milestone, large_order(batch)))
  if orders.size != 20 { panic("the terms didn't reach their limit") }

  noted = longest_note().finish()
  delivery = agency.post_json<Made>("/milestones/{milestone}/deliveries", noted).id
  report = longest_note()
    .put("requirement", "b19")
    .put("device", "99".pad_start(200, 'D'))
    .put("result", "failed")
    .finish()

  // The last 200 are filed under warranty.
  complaints = until_refused(over_limit, most: 2000, send: filed => {
    if filed == 1800 { deal.accept(delivery) }
    client.post_json<Made>("/deliveries/{delivery}/complaints", report)
  })

  if complaints.size != 2000 { panic("the complaints didn't reach their limit") }

  retest = longest_note().put("result", "failed").finish()
  ruling = longest_note().put("verdict", "minor_defect").finish()
  for id in complaints.last_items(200) {
    _ = agency.post_json<Made>("/complaints/{id}/fix", noted)
    _ = client.post_json<Made>("/complaints/{id}/reopen", retest)
    _ = agency.post_json<Made>("/complaints/{id}/dispute", noted)
    _ = agency.post_json<Made>("/complaints/{id}/rule", ruling)
    _ = client.post_json<Made>("/complaints/{id}/close", noted)
  }

  // The rest become one chain of duplicates. The first marking has a long history to compare.
  for _ in 0..2000 {
    _ = agency.post_json<Made>("/complaints/{complaints[0]}/fix", noted)
    _ = client.post_json<Made>("/complaints/{complaints[0]}/reopen", retest)
  }

  for i in 0..1799 {
    marking = longest_note().put("of", complaints[i + 1]).finish()
    _ = agency.post_json<Made>("/complaints/{complaints[i]}/duplicate", marking)
  }

  sizes = [
    count(from => client.get_json<Listed>("/milestones/{milestone}/orders?limit=200&from={from}")),
    count(
      from => client.get_json<Listed>("/deliveries/{delivery}/complaints?limit=200&from={from}")
    ),
    count(from => client.get_json<Listed>("/projects/{project}/disputes?limit=200&from={from}")),
  ]
  if sizes != [20, 2000, 200] { panic("the lists have {sizes} items") }

  // Each draft holds a megabyte of terms. The agency's full quota doesn't hold up the client.
  drafts = until_refused(
    over_limit,
    most: 250,
    send: _ => agency.post_json<Made>("/milestones/{milestone}/orders", large_order(0)),
  )
  if drafts.size < 200 { panic("the quota is too small") }
  new_milestone = json.object().put("title", title).finish()
  _ = client.post_json<Made>("/projects/{project}/milestones", new_milestone)
  _ = client.post_json<Made>("/deliveries/{delivery}/release", "\{}")
  lines = count(from => agency.get_json<Listed>("/projects/{project}/billable?limit=1&from={from}"))
  if lines != 2 { panic("there are {lines} billable lines") }

  // A sponsor with no room for another row can still bring in a few people, but not a whole team.
  _ = until_refused(
    over_limit,
    most: 1000,
    send: _ => agency.post_json<Made>("/projects/{project}/milestones", new_milestone),
  )
  for i in 0..=40 { _ = join("dev{i}") }
  hired = until_refused(over_limit, most: 40, send: i => {
    agency.post_json<Made>(
      "/projects/{project}/people",
      json.object().put("name", "dev{i}").finish(),
    )
  })

  if hired.size < 4 { panic("a full account can't bring anyone in") }
}

fn main() { with_server(none, reach_every_limit) }

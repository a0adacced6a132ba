// Sends the built server the largest inputs that it allows, and fills its quotas.
import error
import exec
import json { Json }
import settings
import web

data Login is Json { name: Text, password: Text }
data Joined is Json { token: Text }
data Made is Json { id: Text }
data Listed is Json { items: List<Made>, next: Text? }

fn join(name: Str) -> web.Client {
  url = settings.url("URL") else panic("URL isn't set")
  var api = web.Client { site: web.site(url) }
  login = Login { name, password: "a long password" }
  token = api.post_json<Joined>("/join", json.encode(login)).token
  api.auth = web.bearer_from_secret(copy token, url)
  api
}

fn longest_note() -> json.Writer { json.object().put("note", "n".repeat(4000)) }

// An order that nearly fills a request, with the most devices that a requirement may list.
fn large_order(batch: Int) -> Text {
  devices = List.filled_by(100, i => "{i}".pad_start(200, 'd'))
  requirement = json.object()
    .put("text", "t".repeat(4000))
    .put("target", "works")
    .put("devices", devices)
    .put("blocking", true)
  one = requirement.finish_raw()
  set = json.object().put("a{batch}", one).put("b{batch}", one).finish_raw()
  change = json.object()
    .put("set", set)
    .put("review_days", 365)
    .put("price", 40_000_000_000)
    .put("warranty_days", 365)
    .put("holdback_percent", 50)
  longest_note().put("change", change.finish_raw()).finish()
}

// Repeats a request until it's refused with 409, and returns the ids that it made before that.
fn fill(most: Int, send: fn(Int) -> Made fails error.Error) -> List<Text> {
  var ids = List<Text>()
  loop {
    made = send(ids.size) catch e {
      if e.code != "409" { fail e }
      return ids
    }

    ids.push(made.id)
    if ids.size > most { panic("there's no limit") }
  }
}

// Counts the items on all of a list's pages.
fn count(get_page: fn(Str) -> Listed fails error.Error) -> Int {
  var total = 0, from: Text = ""
  loop {
    page = get_page(from)
    total += page.items.size
    from = page.next else return total
  }
}

fn main() {
  program = settings.program("PROGRAM") else panic("PROGRAM isn't set")
  options = exec.Start { output: :pipe, error: :discard, overrides: exec.any_environment() }
  :started(server) = exec.start(program, options) else panic("the server didn't start")
  if Exec.stream(server, :output)?.next() is none { panic("the server didn't start") }

  (client, agency, title) = (join("cy"), join("ann"), "t".repeat(200))
  new_project = json.object().put("name", title).put("currency", "EUR").put("client_sponsor", "cy")
  project = agency.post_json<Made>("/projects", new_project.finish()).id
  new_milestone = json.object().put("title", title).finish()
  milestone = agency.post_json<Made>("/projects/{project}/milestones", new_milestone).id

  orders = fill(20, batch => {
    order = agency.post_json<Made>("/milestones/{milestone}/orders", large_order(batch))
    _ = agency.post_json<Made>("/orders/{order.id}/sign", "\{}")
    client.post_json<Made>("/orders/{order.id}/sign", "\{}")
  })

  if orders.size != 20 { panic("the terms didn't reach their limit") }

  noted = longest_note().finish()
  delivery = agency.post_json<Made>("/milestones/{milestone}/deliveries", noted).id
  report = longest_note()
    .put("requirement", "b19")
    .put("device", "99".pad_start(200, 'D'))
    .put("result", "failed")
    .finish()

  // The last 200 are filed under warranty.
  complaints = fill(2000, filed => {
    if filed == 1800 {
      _ = client.post_json<Made>("/deliveries/{delivery}/accept", "\{}")
    }

    client.post_json<Made>("/deliveries/{delivery}/complaints", report)
  })

  if complaints.size != 2000 { panic("the complaints didn't reach their limit") }

  retest = longest_note().put("result", "failed").finish()
  ruling = longest_note().put("verdict", "minor_defect").finish()
  for id in complaints.last_items(200) {
    _ = agency.post_json<Made>("/complaints/{id}/fix", noted)
    _ = client.post_json<Made>("/complaints/{id}/reopen", retest)
    _ = agency.post_json<Made>("/complaints/{id}/dispute", noted)
    _ = agency.post_json<Made>("/complaints/{id}/rule", ruling)
    _ = client.post_json<Made>("/complaints/{id}/close", noted)
  }

  // The rest become one chain of duplicates. The first marking has a long history to compare.
  for _ in 0..2000 {
    _ = agency.post_json<Made>("/complaints/{complaints[0]}/fix", noted)
    _ = client.post_json<Made>("/complaints/{complaints[0]}/reopen", retest)
  }

  for i in 0..1799 {
    marking = longest_note().put("of", complaints[i + 1]).finish()
    _ = agency.post_json<Made>("/complaints/{complaints[i]}/duplicate", marking)
  }

  sizes = [
    count(from => client.get_json<Listed>("/milestones/{milestone}/orders?limit=200&from={from}")),
    count(
      from => client.get_json<Listed>("/deliveries/{delivery}/complaints?limit=200&from={from}")
    ),
    count(from => client.get_json<Listed>("/projects/{project}/disputes?limit=200&from={from}")),
  ]
  if sizes != [20, 2000, 200] { panic("the lists have {sizes} items") }

  // Each draft holds a megabyte of terms. The agency's full quota doesn't hold up the client.
  drafts = fill(250, _ => agency.post_json<Made>("/milestones/{milestone}/orders", large_order(0)))
  if drafts.size < 200 { panic("the quota is too small") }
  _ = client.post_json<Made>("/projects/{project}/milestones", new_milestone)
  _ = client.post_json<Made>("/deliveries/{delivery}/release", "\{}")
  lines = count(from => agency.get_json<Listed>("/projects/{project}/billable?limit=1&from={from}"))
  if lines != 2 { panic("there are {lines} billable lines") }

  // A sponsor with no room for another row can still bring in a few people, but not a whole team.
  _ = fill(1000, _ => agency.post_json<Made>("/projects/{project}/milestones", new_milestone))
  for i in 0..=40 { _ = join("dev{i}") }
  hired = fill(40, i => {
    agency.post_json<Made>(
      "/projects/{project}/people",
      json.object().put("name", "dev{i}").finish(),
    )
  })

  if hired.size < 4 { panic("a full account can't bring anyone in") }
  _ = exec.stop(server, :term, 10s)
}

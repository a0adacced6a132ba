// A tester uses up her quota, and then a stranger fills the server. Her blocking defects still have
// to stop the clock or a holdback's release, however large they are.
import exec
import json { Json }
import settings
import web

data Login is Json { name: Text, password: Text }
data Joined is Json { token: Text }
data Made is Json { id: Text }
data Shown is Json { status: Text, deadline: Text?, release_at: Text? }

fn join(name: Str) -> web.Client {
  url = settings.url("URL") else panic("URL isn't set")
  var api = web.Client { site: web.site(url) }
  login = Login { name, password: "a long password" }
  token = api.post_json<Joined>("/join", json.encode(login)).token
  api.auth = web.bearer_from_secret(copy token, url)
  api
}

fn status_of(api: web.Client, path: Url, body: Str, headers: [(Str, Str)] = []) -> Int {
  call = web.Request { method: "POST", headers, body: :bytes("application/json", body) }
  :response(response) = api.send(path, call) else panic("the server didn't respond")
  response.status
}

const terms = `
  {"note": "Version 1", "change": {"review_days": 10, "price": 9000,
    "warranty_days": 30, "holdback_percent": 10, "set": {
    "search": {"text": "Search", "target": {"at_most": {"value": 300, "unit": "ms"}}, "blocking": true}}}}
  `

fn result_of(ms: Int, note_size: Size) -> json.Writer {
  quantity = json.object().put("value", ms).put("unit", "ms")
  json.object()
    .put("note", "n".repeat(note_size))
    .object("result", json.object().object("measured", quantity))
}

fn report_of(ms: Int, note_size: Size) -> Text {
  result_of(ms, note_size).put("requirement", "search").put("device", "d".repeat(200)).finish()
}

data Deal { project: Text, agency: web.Client, client: web.Client }

fn new_deal(name: Str) -> Deal {
  (agency, client) = (join("{name}-agency"), join("{name}-client"))
  body =
    json.object().put("name", name).put("currency", "EUR").put("client_sponsor", "{name}-client")
  Deal { project: agency.post_json<Made>("/projects", body.finish()).id, agency, client }
}

fn Deal.new_milestone(self) -> Text {
  @agency.post_json<Made>("/projects/{@project}/milestones", `{"title": "Beta"}`).id
}

// A delivery that shows a deadline or a release time. `fixed` is the last of its fixed defects.
data Running { delivery: Text, fixed: Text? }

fn Deal.deliver(self, fixes: Int, is_accepted: Bool) -> Running {
  milestone = @new_milestone()
  order = @agency.post_json<Made>("/milestones/{milestone}/orders", terms).id
  for sponsor in [@agency, @client] { _ = sponsor.post_json<Made>("/orders/{order}/sign", "\{}") }
  delivery = @agency.post_json<Made>("/milestones/{milestone}/deliveries", `{"note": "Build"}`).id
  var fixed: Text? = none
  for _ in 0..fixes {
    id = @client.post_json<Made>("/deliveries/{delivery}/complaints", report_of(450, 1)).id
    _ = @agency.post_json<Made>("/complaints/{id}/fix", `{"note": "Done"}`)
    fixed = id
  }

  if is_accepted { @accept(delivery) }
  Running { delivery, fixed }
}

fn Deal.accept(self, delivery: Str) {
  _ = @client.post_json<Made>("/deliveries/{delivery}/accept", "\{}")
}

// Adds large drafts and then small rows, until each is refused with `refusal`.
fn fill(api: web.Client, project: Str, milestone: Str, refusal: Int) {
  requirement = json.object()
    .put("text", "t")
    .put("target", "works")
    .put("devices", List.filled(100, "d"))
    .put("blocking", true)
    .finish_raw()
  set = Map.of_pairs(List.filled_by(100, i => ("{i}", requirement)))
  change = json.object().put("set", set).put("review_days", 1).put("price", 0)
  draft = json.object().put("note", "More").object("change", change).finish()
  repeat_until(api, "/milestones/{milestone}/orders", draft, refusal)
  repeat_until(api, "/projects/{project}/milestones", `{"title": "More"}`, refusal)
}

fn repeat_until(api: web.Client, path: Url, body: Str, refusal: Int) {
  loop {
    status = status_of(api, path, body)
    if status == refusal { return }
    if status != 201 { panic("got {status} in place of {refusal}") }
  }
}

// How the client says that there's a blocking defect, on a delivery that has had `fixes` fixes.
data Attempt {
  fixes: Int,
  reopens: Bool,
  note_size: Size,
  has_key: Bool,
  is_accepted: Bool = false,
}

// What a write adds depends on its note, and on whether its reply is kept for a retry. With a power
// of two of fixes, one more defect also doubles the room for its review's holds.
fn every_attempt() -> List<Attempt> {
  var attempts = List<Attempt>()
  for (fixes, reopens) in [(0, false), (1, false), (1, true)] {
    for note_size in [1, 1000, 4000] {
      for has_key in [false, true] {
        attempts.push(Attempt { fixes, reopens, note_size, has_key })
      }
    }
  }

  for (fixes, reopens) in [(128, false), (128, true), (1024, false)] {
    attempts.push(Attempt { fixes, reopens, note_size: 4000, has_key: true })
  }

  attempts + attempts.map(attempt => Attempt { ..attempt, is_accepted: true })
}

fn Attempt.expect_taken(self, api: web.Client, running: Running) {
  var headers = List<(Str, Str)>()
  if @has_key { headers.push(("idempotency-key", running.delivery)) }
  status = if @reopens and running.fixed is some(id) {
    status_of(api, "/complaints/{id}/reopen", result_of(450, @note_size).finish(), headers)
  } else {
    status_of(api, "/deliveries/{running.delivery}/complaints", report_of(450, @note_size), headers)
  }

  shown = api.get_json<Shown>("/deliveries/{running.delivery}")
  if status != (if @reopens { 200 } else { 201 })
      or shown != Shown {
        status: if @is_accepted { "accepted" } else { "paused" },
        deadline: none,
        release_at: none,
      } {
    panic("{self} got {status}, and its delivery is {shown.status}")
  }
}

fn main() {
  program = settings.program("PROGRAM") else panic("PROGRAM isn't set")
  options = exec.Start {
    output: :pipe,
    error: :discard,
    settings: [exec.EnvVar { name: "STET_MEMORY", value: "500M" }],
    overrides: exec.any_environment(),
  }

  :started(server) = exec.start(program, options) else panic("the server didn't start")
  if Exec.stream(server, :output)?.next() is none { panic("the server didn't start") }

  (deal, strangers, tess) = (new_deal("shop"), new_deal("stranger"), join("tess"))
  _ = deal.client.post_json<Made>("/projects/{deal.project}/people", `{"name": "tess"}`)
  attempts = every_attempt()
  for_quota = attempts.map(attempt => deal.deliver(attempt.fixes, attempt.is_accepted))
  for_memory = attempts.map(attempt => deal.deliver(attempt.fixes, attempt.is_accepted))
  accepted_when_full = deal.deliver(0, false)

  fill(tess, deal.project, deal.new_milestone(), 409)
  for i, attempt in attempts {
    complaints: Url = "/deliveries/{for_quota[i].delivery}/complaints"
    if status_of(tess, complaints, report_of(250, 1)) != 409 {
      panic("extra work got past a quota")
    }

    attempt.expect_taken(tess, for_quota[i])
    if status_of(tess, complaints, report_of(450, 1)) != 409 {
      panic("a defect got past a quota, though its delivery had no deadline")
    }
  }

  // The strangers take any room that comes free.
  drafts = strangers.new_milestone()
  for i, attempt in attempts {
    fill(strangers.agency, strangers.project, drafts, 507)
    attempt.expect_taken(tess, for_memory[i])
  }

  fill(strangers.agency, strangers.project, drafts, 507)
  deal.accept(accepted_when_full.delivery)
  fill(strangers.agency, strangers.project, drafts, 507)
  Attempt {
    fixes: 0,
    reopens: false,
    note_size: 4000,
    has_key: true,
    is_accepted: true,
  }.expect_taken(tess, accepted_when_full)

  _ = exec.stop(server, :kill, 0s)
}

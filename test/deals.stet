// Steps for the scripts that fill a real server.
import exec
import json { Json }
import settings
import web

data Login is Json { name: Text, password: Text }
data Joined is Json { token: Text }
pub data Made { id: Text }
pub Made is Json
data Shown is Json { status: Text, deadline: Text?, release_at: Text? }

pub fn join(name: Str) -> web.Client { sign_in("/join", name) }

pub fn sign_in(path: Url, name: Str) -> web.Client {
  url = settings.url("URL") else panic("URL isn't set")
  var api = web.Client { site: web.site(url) }
  login = Login { name, password: "a long password" }
  token = api.post_json<Joined>(path, json.encode(login)).token
  api.auth = web.bearer_from_secret(copy token, url)
  api
}

pub fn status_of(api: web.Client, path: Url, body: Str, headers: [(Str, Str)] = []) -> Int {
  call = web.Request { method: "POST", headers, body: :bytes("application/json", body) }
  :response(response) = api.send(path, call) else panic("the server didn't respond")
  response.status
}

pub const terms = `
  {"note": "Version 1", "change": {"review_days": 10, "price": 9000,
    "warranty_days": 30, "holdback_percent": 10, "set": {
    "search": {"text": "Search", "target": {"at_most": {"value": 300, "unit": "ms"}}, "blocking": true}}}}
  `

fn result_of(ms: Int, note_size: Size) -> json.Writer {
  quantity = json.object().put("value", ms).put("unit", "ms")
  json.object()
    .put("note", "n".repeat(note_size))
    .object("result", json.object().object("measured", quantity))
}

pub fn report_of(ms: Int, note_size: Size) -> Text {
  result_of(ms, note_size).put("requirement", "search").put("device", "d".repeat(200)).finish()
}

pub data Deal { project: Text, agency: web.Client, client: web.Client }

pub fn new_deal(name: Str) -> Deal {
  (agency, client) = (join("{name}-agency"), join("{name}-client"))
  body =
    json.object().put("name", name).put("currency", "EUR").put("client_sponsor", "{name}-client")
  Deal { project: agency.post_json<Made>("/projects", body.finish()).id, agency, client }
}

pub fn Deal.new_milestone(self) -> Text {
  @agency.post_json<Made>("/projects/{@project}/milestones", `{"title": "Beta"}`).id
}

// A delivery that shows a deadline or a release time. `fixed` is the last of its fixed defects.
pub data Running { delivery: Text, fixed: Text? }

pub fn Deal.deliver(self, fixes: Int, is_accepted: Bool, first_order: Str = terms) -> Running {
  milestone = @new_milestone()
  order = @agency.post_json<Made>("/milestones/{milestone}/orders", first_order).id
  for sponsor in [@agency, @client] { _ = sponsor.post_json<Made>("/orders/{order}/sign", "\{}") }
  delivery = @agency.post_json<Made>("/milestones/{milestone}/deliveries", `{"note": "Build"}`).id
  var fixed: Text? = none
  for _ in 0..fixes {
    id = @client.post_json<Made>("/deliveries/{delivery}/complaints", report_of(450, 1)).id
    _ = @agency.post_json<Made>("/complaints/{id}/fix", `{"note": "Done"}`)
    fixed = id
  }

  if is_accepted { @accept(delivery) }
  Running { delivery, fixed }
}

pub fn Deal.accept(self, delivery: Str) {
  _ = @client.post_json<Made>("/deliveries/{delivery}/accept", "\{}")
}

// Adds large drafts and then small rows, until each is refused with `refusal`.
pub fn fill(api: web.Client, project: Str, milestone: Str, refusal: Int) {
  requirement = json.object()
    .put("text", "t")
    .put("target", "works")
    .put("devices", List.filled(100, "d"))
    .put("blocking", true)
    .finish_raw()
  set = Map.of_pairs(List.filled_by(100, i => ("{i}", requirement)))
  change = json.object().put("set", set).put("review_days", 1).put("price", 0)
  draft = json.object().put("note", "More").object("change", change).finish()
  repeat_until(api, "/milestones/{milestone}/orders", draft, refusal)
  repeat_until(api, "/projects/{project}/milestones", `{"title": "More"}`, refusal)
}

fn repeat_until(api: web.Client, path: Url, body: Str, refusal: Int) {
  loop {
    status = status_of(api, path, body)
    if status == refusal { return }
    if status != 201 { panic("got {status} in place of {refusal}") }
  }
}

// How the client says that there's a blocking defect, on a delivery that has had `fixes` fixes.
pub data Attempt {
  fixes: Int,
  reopens: Bool,
  note_size: Size,
  has_key: Bool,
  is_accepted: Bool = false,
}

pub fn Attempt.expect_taken(self, api: web.Client, running: Running) {
  var headers = List<(Str, Str)>()
  if @has_key { headers.push(("idempotency-key", running.delivery)) }
  status = if @reopens and running.fixed is some(id) {
    status_of(api, "/complaints/{id}/reopen", result_of(450, @note_size).finish(), headers)
  } else {
    status_of(api, "/deliveries/{running.delivery}/complaints", report_of(450, @note_size), headers)
  }

  shown = api.get_json<Shown>("/deliveries/{running.delivery}")
  if status != (if @reopens { 200 } else { 201 })
      or shown != Shown {
        status: if @is_accepted { "accepted" } else { "paused" },
        deadline: none,
        release_at: none,
      } {
    panic("{self} got {status}, and its delivery is {shown.status}")
  }
}

// The server is killed afterward, and the next one starts with its data.
pub fn with_server<T: Owned, E>(memory: Setting, scene: fn() -> T fails E) -> T {
  program = settings.program("PROGRAM") else panic("PROGRAM isn't set")
  options = exec.Start {
    output: :pipe,
    error: :discard,
    settings: [exec.EnvVar { name: "STET_MEMORY", value: memory }],
    overrides: exec.any_environment(),
  }

  :started(server) = exec.start(program, options) else panic("the server didn't start")
  if Exec.stream(server, :output)?.next() is none { panic("the server didn't start") }
  outcome = scene()

  // `stop` only waits for a second, and a server that's stuck on the disk still holds its folder.
  while exec.stop(server, :kill, 0s) is :timed_out {}
  outcome
}

// Steps for the scripts: setting up a project, filling the server and reporting a defect.
import json { Json, RawJson }
import web
import ./server { Made, join, status_of, until_refused }

pub data Deal { project: Text, agency: web.Client, client: web.Client }

pub fn new_deal(name: Str, title: Str = "App") -> Deal {
  (agency, client) = (join("{name}-agency"), join("{name}-client"))
  body =
    json.object().put("name", title).put("currency", "EUR").put("client_sponsor", "{name}-client")
  Deal { project: agency.post_json<Made>("/projects", body.finish()).id, agency, client }
}

pub fn Deal.new_milestone(self, title: Str = "Beta") -> Text {
  body = json.object().put("title", title).finish()
  @agency.post_json<Made>("/projects/{@project}/milestones", body).id
}

// Drafts an order and has both sponsors sign it.
pub fn Deal.agree(self, milestone: Str, body: json.Whole) -> Made {
  order = @agency.post_json<Made>("/milestones/{milestone}/orders", body)
  for sponsor in [@agency, @client] {
    _ = sponsor.post_json<Made>("/orders/{order.id}/sign", "\{}")
  }

  order
}

pub type Warranty = with_holdback | no_warranty

// `search` is blocking, and may take up to 300 ms.
fn first_order(warranty: Warranty) -> Text {
  set = `{"search": {"text": "Search", "target": {"at_most": {"value": 300, "unit": "ms"}}, "blocking": true}}`
  var change = json.object().put("review_days", 10).put("price", 9000).raw("set", set)
  if warranty is :with_holdback {
    change = change.put("warranty_days", 30).put("holdback_percent", 10)
  }

  json.object().put("note", "Version 1").object("change", change).finish()
}

// A delivery that shows a deadline or a release time. `fixed` is the last of its fixed defects.
pub data Running { delivery: Text, fixed: Text? = none }

// Delivers a new milestone.
pub fn Deal.deliver(self, warranty: Warranty = :with_holdback) -> Running {
  milestone = @new_milestone()
  _ = @agree(milestone, first_order(warranty))
  made = @agency.post_json<Made>("/milestones/{milestone}/deliveries", `{"note": "Build"}`)
  Running { delivery: made.id }
}

pub fn Deal.accept(self, delivery: Str) {
  _ = @client.post_json<Made>("/deliveries/{delivery}/accept", "\{}")
}

// A blocking requirement that something works.
pub fn requirement(text: Str, devices: List<Text>) -> RawJson {
  json.object()
    .put("text", text)
    .put("target", "works")
    .put("devices", devices)
    .put("blocking", true)
    .finish_raw()
}

// A free order that sets `count` copies of one requirement, whose keys begin with `prefix`.
pub fn order_of_copies(one: RawJson, count: Size, prefix: Str = "") -> Text {
  set = Map.of_pairs(List.filled_by(count, i => ("{prefix}{i}", one)))
  change = json.object().put("set", set).put("review_days", 1).put("price", 0)
  json.object().put("note", "More").object("change", change).finish()
}

// Has this person add large drafts and then small rows, until each gets this status.
pub fn Deal.fill(self, person: web.Client, milestone: Str, refusal: Int) {
  draft = order_of_copies(requirement("t", List.filled(100, "d")), 100)
  _ = until_refused(
    refusal,
    send: _ => person.post_json<Made>("/milestones/{milestone}/orders", draft),
  )
  _ = until_refused(refusal, send: _ => {
    person.post_json<Made>("/projects/{@project}/milestones", `{"title": "More"}`)
  })
}

fn result_of(ms: Int, note_size: Size) -> json.Writer {
  quantity = json.object().put("value", ms).put("unit", "ms")
  json.object()
    .put("note", "n".repeat(note_size))
    .object("result", json.object().object("measured", quantity))
}

// A complaint that `search` took this long.
pub fn report_of(ms: Int, note_size: Size = 1) -> Text {
  result_of(ms, note_size).put("requirement", "search").put("device", "d".repeat(200)).finish()
}

// How the client says that there's a blocking defect, on a delivery that has had `fixes` fixes.
pub data Attempt {
  fixes: Int,
  reopens: Bool,
  note_size: Size,
  has_key: Bool,
  is_accepted: Bool = false,
}

// Makes a delivery that's ready for this attempt.
pub fn Attempt.prepare(self, deal: Deal) -> Running {
  var running = deal.deliver()
  for _ in 0..@fixes {
    defect =
      deal.client.post_json<Made>("/deliveries/{running.delivery}/complaints", report_of(450))
    _ = deal.agency.post_json<Made>("/complaints/{defect.id}/fix", `{"note": "Done"}`)
    running.fixed = defect.id
  }

  if @is_accepted { deal.accept(running.delivery) }
  running
}

data Shown is Json { status: Text, deadline: Text?, release_at: Text? }

pub fn Attempt.expect_taken(self, api: web.Client, running: Running) {
  var headers = List<(Str, Str)>()
  if @has_key { headers.push(("idempotency-key", running.delivery)) }
  status = if @reopens and running.fixed is some(id) {
    status_of(api, "/complaints/{id}/reopen", result_of(450, @note_size).finish(), headers)
  } else {
    status_of(api, "/deliveries/{running.delivery}/complaints", report_of(450, @note_size), headers)
  }

  shown = api.get_json<Shown>("/deliveries/{running.delivery}")
  if status != (if @reopens { 200 } else { 201 })
      or shown != Shown {
        status: if @is_accepted { "accepted" } else { "paused" },
        deadline: none,
        release_at: none,
      } {
    panic("{self} got {status}, and its delivery is {shown.status}")
  }
}

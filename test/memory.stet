// One account uses up its quota on a server that's full at 375 MB, which is three quarters of its
// memory. Everyone else has to be able to go on writing.
import exec
import io
import json { Json, RawJson }
import settings
import web

data Login is Json { name: Text, password: Text }
data Joined is Json { token: Text }
data Made is Json { id: Text }

fn join(name: Str) -> web.Client {
  url = settings.url("URL") else panic("URL isn't set")
  var api = web.Client { site: web.site(url) }
  login = Login { name, password: "a long password" }
  token = api.post_json<Joined>("/join", json.encode(login)).token
  api.auth = web.bearer_from_secret(copy token, url)
  api
}

// `size` is that of its text and of each device's name.
fn requirement(devices: Size, size: Size) -> RawJson {
  json.object()
    .put("text", "t".repeat(size))
    .put("target", "works")
    .put("devices", List.filled(devices, "d".repeat(size)))
    .put("blocking", true)
    .finish_raw()
}

// An order that nearly fills a request with copies of one requirement.
fn order_of(one: RawJson, batch: Int) -> Text {
  count = 60_000 / (one.text().size + 12)
  set = Map.of_pairs(List.filled_by(count, i => ("{batch}.{i}", one)))
  change = json.object().put("set", set).put("review_days", 1).put("price", 0)
  json.object().put("note", "More").put("change", change.finish_raw()).finish()
}

// Signs `orders` that are made of `one`, and then drafts the same change until that's refused.
fn use_up_quota(one: RawJson, orders: Int, draft: Str) {
  program = settings.program("PROGRAM") else panic("PROGRAM isn't set")
  options = exec.Start {
    output: :pipe,
    error: :discard,
    settings: [exec.EnvVar { name: "STET_MEMORY", value: "500M" }],
    overrides: exec.any_environment(),
  }

  :started(server) = exec.start(program, options) else panic("the server didn't start")
  if Exec.stream(server, :output)?.next() is none { panic("the server didn't start") }

  (client, agency) = (join("cy"), join("ann"))
  new_project = `{"name": "App", "currency": "EUR", "client_sponsor": "cy"}`
  project = agency.post_json<Made>("/projects", new_project).id
  milestone = agency.post_json<Made>("/projects/{project}/milestones", `{"title": "Beta"}`).id
  for batch in 0..orders {
    order = agency.post_json<Made>("/milestones/{milestone}/orders", order_of(one, batch)).id
    _ = agency.post_json<Made>("/orders/{order}/sign", "\{}")
    _ = client.post_json<Made>("/orders/{order}/sign", "\{}")
  }

  // A full quota is a 409, and a full server is a 507.
  loop {
    _ = agency.post_json<Made>("/milestones/{milestone}/orders", draft) catch e {
      if e.code != "409" { fail e }
      break
    }
  }

  _ = client.post_json<Made>("/milestones/{milestone}/orders", draft)
  _ = exec.stop(server, :kill, 0s)
  io.remove_tree("data")
}

// An order's bulk can be in its terms or in its change, and in any of their lists or texts.
fn main() {
  for (devices, size) in [(0, 1), (1, 1), (100, 1), (65, 17), (33, 129), (0, 2049)] {
    Log.line("requirements with {devices} devices, and texts of {size} bytes")
    use_up_quota(requirement(devices, size), 8, `{"note": "Again", "change": {"price": 0}}`)
  }

  Log.line("changes that are far larger than the terms in force")
  smallest = requirement(0, 1)
  use_up_quota(smallest, 0, order_of(smallest, 0))
  removal = json.object().put("remove", List.filled(10_000, "0.0")).put("price", 0).finish_raw()
  use_up_quota(
    requirement(0, 4000),
    1,
    json.object().put("note", "Less").put("change", removal).finish(),
  )
}

// Steps for the scripts: starting the built server, and calling it.
import error
import exec
import json { Json }
import settings
import web

// Starts the server, and waits until it says that it's ready. `memory` is its STET_MEMORY.
pub fn start(memory: Setting? = none, log: exec.Stdio = :discard) -> exec.Child {
  program = settings.program("PROGRAM") else panic("PROGRAM isn't set")
  var options = exec.Start { output: :pipe, error: log, overrides: exec.any_environment() }
  if memory is some(value) {
    options.settings.push(exec.EnvVar { name: "STET_MEMORY", value })
  }

  :started(server) = exec.start(program, options) else panic("the server didn't start")
  if Exec.stream(server, :output)?.next() is none { panic("the server didn't start") }
  server
}

// `stop` only waits for a second, and a server that's stuck on the disk still holds its folder.
pub fn kill(server: exec.Child) {
  while exec.stop(server, :kill, 0s) is :timed_out {}
}

// The server is killed afterward, and the next one starts with its data.
pub fn with_server<T: Owned, E>(memory: Setting?, scene: fn() -> T fails E) -> T {
  server = start(memory)
  outcome = scene()
  kill(server)
  outcome
}

data Login is Json { name: Text, password: Text }
data Joined is Json { token: Text }

pub fn join(name: Str) -> web.Client { sign_in("/join", name) }

pub fn log_in(name: Str) -> web.Client { sign_in("/login", name) }

fn sign_in(path: Url, name: Str) -> web.Client {
  url = settings.url("URL") else panic("URL isn't set")
  var api = web.Client { site: web.site(url) }
  login = Login { name, password: "a long password" }
  token = api.post_json<Joined>(path, json.encode(login)).token
  api.auth = web.bearer_from_secret(copy token, url)
  api
}

// All that the scripts read of most replies.
pub data Made { id: Text }
pub Made is Json

pub fn status_of(api: web.Client, path: Url, body: Str, headers: [(Str, Str)] = []) -> Int {
  call = web.Request { method: "POST", headers, body: :bytes("application/json", body) }
  :response(response) = api.send(path, call) else panic("the server didn't respond")
  response.status
}

// What a write gets once a limit or a quota is used up, and once the server's memory is.
pub const over_limit = 409
pub const server_full = 507

// Repeats a request until it gets this status, and returns the ids that it made before that. `send`
// is told how many there are so far.
pub fn until_refused(
  status: Int,
  most: Int = Int.max_value(),
  send: fn(Int) -> Made fails error.Error,
) -> List<Text> {
  var ids = List<Text>()
  loop {
    made = send(ids.size) catch e {
      if e.code != "{status}" { fail e }
      return ids
    }

    ids.push(made.id)
    if ids.size > most { panic("there's no limit") }
  }
}

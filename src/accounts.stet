// Signing up and logging in. An account can't be deleted or renamed, since it may have signed
// terms.
import error
import settings
import sha256
import server/http { Anyone, NoLimit, Request, Response, SignedIn }
import server/members
import server/verbs { Verbs }
import ./state { database }

pub fn add_routes(edit router: http.Router<Text>) {
  router.write("POST /logout", log_out)

  // These hash a password, so they get a longer time limit.
  router.with(members.slow, group => {
    group.write("POST /join", join)
    group.write("POST /login", log_in)
  })
}

// Who may sign up. Only the code's hash is kept, so that the code can't be logged.
pub type Admission = anyone | by_code([u8; 32])

// Fails if JOIN_CODE is set but empty, which would let strangers in by mistake.
pub fn read_admission() -> Admission {
  // `settings.secret` would take an empty variable for one that isn't set.
  code = Env.get("JOIN_CODE") else return :anyone
  if code.is_empty() { fail settings.invalid("JOIN_CODE", "it's set, but empty") }
  :by_code(sha256.sha256(code))
}

fn Admission.admits(self, request: Request) -> Bool {
  :by_code(hash) = self else return true

  // A header that's sent twice, or isn't text, is just a wrong code.
  sent = request.header("join-code") catch error.Error { status: 400, .. } { none }
  sent is some(code) and sha256.constant_time_eq(sha256.sha256(code), hash)
}

// server/members limits the rate of these two itself.
fn join(_: Anyone<NoLimit>, request: Request) -> Response {
  if not settings.Given<Admission>.get().admits(request) {
    fail error.forbidden("Send this server's code in a join-code header.", code: "join_code_needed")
  }

  members.sign_up_by_name(request, database)
}

fn log_in(_: Anyone<NoLimit>, request: Request) -> Response {
  members.log_in_by_name(request, database)
}

fn log_out(caller: SignedIn<Text>, request: Request) -> Response {
  members.log_out(request, caller, database)
}

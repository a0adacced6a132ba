// How the server replies to a failure, on any route.
import error
import json
import server/http { Request, Response }

pub fn reply(request: Request, failure: error.Error) -> Response {
  if failure.client_code() != "already_ruled" { return http.coded_errors(request, failure) }
  message = "Both sponsors have lowered the verdict on complaint {failure.subject}, which has the "
    + "same requirement and device. Only the client's sponsor may file it again."
  http.json(409, json.object().put("error", "already_ruled").put("message", message).finish())
}

// An error's own message can't have an id in it, so `reply` writes this one's.
pub fn already_ruled(complaint_id: Str) -> error.Error {
  error.with_subject(error.conflict(code: "already_ruled"), complaint_id)
}

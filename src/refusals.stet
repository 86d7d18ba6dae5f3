// The server's error replies. A refusal to publish has the usual form, and also names the
// fragments.
import error
import json
import server/http
import ./release { Problems }

// An error can't hold a record, so it carries its finished body under this name.
const body_attachment: Str = "refusal"

pub fn unpublishable(problems: Problems) -> error.Error {
  refusal = error.conflict("the manual can't be published", code: "unpublishable")
  body = json.object()
    .put("error", refusal.public_message())
    .put("code", "unpublishable")
    .put("problems", problems)
    .finish()
  error.with_attachment(refusal, body_attachment, body.into_bytes())
}

pub fn respond(request: http.Request, failure: error.Error) -> http.Response {
  for (name, body) in failure.attachments() {
    if name == body_attachment {
      return http.json(failure.status, body.utf8() else panic("JSON is text"))
    }
  }

  http.json_errors(request, failure)
}

// Nothing that a request says is ignored, since its sender would think that it had been obeyed.
import json { Json }
import server/http

// A write that takes no body has this among its inputs, or it would accept any. It fails with 400
// unless the body is empty or `{}`.
pub type NoBody {}

data NoFields is Json {}

pub NoBody is http.Input {
  source = :body
  fn read(request: http.Request, _name: Str) -> NoBody {
    sent = request.any_sent()
    if not sent.body().is_empty() { _ = sent.json_strict<NoFields>() }
    NoBody {}
  }
}

// Nothing that a request says is ignored, since its sender would think that it had been obeyed.
import error
import json { Json }
import url
import server/http

// ## Bodies

// A write that takes no body has this among its inputs, or it would accept any. It fails with 400
// unless the body is empty or `{}`.
pub type NoBody {}

data NoFields is Json {}

pub NoBody is http.Input {
  source = :body
  fn read(request: http.Request, _name: Str) -> NoBody {
    sent = request.any_sent()
    if not sent.body().is_empty() { _ = sent.json_strict<NoFields>() }
    NoBody {}
  }
}

// ## Options

// All that a route takes in its query string. The library would ignore any other name, so each
// caller in src/access/callers.stet refuses those as it's admitted.
pub trait Options { const names: List<Text> }

pub type NoOptions {}
pub NoOptions is Options { names = [] }

// What an `owned.Wanted` reads.
pub type Paging {}
pub Paging is Options { names = ["after", "limit"] }

// Fails with 400, and names the first option that isn't one of O's.
pub fn refuse_unknown<O: Options>(request: http.Request) {
  (_, after_path) = request.target().cut('?')
  query = after_path else return
  for option in url.parse_query(query) {
    if not O.names.has(option.name) {
      fail error.with_field(error.bad_request("isn't an option of this route"), option.name)
    }
  }
}

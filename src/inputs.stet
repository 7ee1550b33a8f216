// The library skips a query or a body that a handler doesn't read. A write has to refuse one, since
// its sender may be counting on it, as with `?dry_run=true`.
import error
import json { Json }
import server/http { Body, Request }

pub fn refuse_query(request: Request) {
  query = request.target().cut('?').1 else return
  error.check(query.split('&').all(it => it.is_empty()), "This takes no query parameters.")
}

data NoFields is Json {}

// An empty JSON object counts as no body.
pub fn refuse_body(body: Body) {
  if body.bytes.is_empty() { return }
  _ = json.decode_strict<NoFields>(body.bytes) catch json.Error(_) {
    fail error.bad_request("This takes no body, or else an empty JSON object.")
  }
}

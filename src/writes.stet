// The one way for a route to write to a batch or a restaurant. The library skips a query or a body
// that a handler doesn't read. A write has to refuse one, since its sender may be counting on it,
// as with `?dry_run=true`.
import error
import json { Json }
import server/http { Body, Request, Response, SignedIn }
import server/saved_state { Edit }
import ./state { database, State }

// A request that has only what its route takes.
pub type Write { request: read Request, caller: read SignedIn<Text> }

// For a route whose handler reads the body. The library refuses that body's unknown fields.
pub fn Write.with_body(request: Request, caller: SignedIn<Text>) -> Write {
  refuse_query(request)
  Write { request, caller }
}

pub fn Write.without_body(request: Request, caller: SignedIn<Text>, body: Body) -> Write {
  refuse_query(request)
  refuse_body(body)
  Write { request, caller }
}

pub inline fn Write.save(self, change: Edit<State, Response>) -> Response {
  database.write(@request, @caller, change)
}

fn refuse_query(request: Request) {
  query = request.target().cut('?').1 else return
  error.check(query.split('&').all(it => it.is_empty()), "This takes no query parameters.")
}

data NoFields is Json {}

// An empty JSON object counts as no body.
fn refuse_body(body: Body) {
  if body.bytes.is_empty() { return }
  _ = json.decode_strict<NoFields>(body.bytes) catch json.Error(_) {
    fail error.bad_request("This takes no body, or else an empty JSON object.")
  }
}

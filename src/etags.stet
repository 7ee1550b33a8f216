// A restaurant's etag, with which a manager writes only over the setup that they read.
import codec
import error
import json
import sha256
import server/http { Request }
import ./state { Restaurant }

// It leaves out the batch that the restaurant shows, so a commit doesn't change it.
pub fn of(restaurant: Restaurant) -> Text {
  details = json.encode((restaurant.name, restaurant.setup.value))
  "\"{codec.hex(sha256.sha256(details))}\""
}

// Call this in the change that it guards, so that no other write can come between them.
// `Request.check_preconditions` isn't used, since it also refuses writes that have no `if-match`.
pub fn check_match(request: Request, saved: Restaurant?) {
  sent = request.header_bytes("if-match") else return
  if saved is some(restaurant) and matches(sent.utf8_lossy(), of(restaurant)) { return }
  fail error.new(412, "The restaurant has changed, or is missing.", code: "precondition_failed")
}

fn matches(header: Str, etag: Str) -> Bool {
  header == "*" or header.split(',').any(listed => listed.trim() == etag)
}

test matches {
  `"a"`, `"a"`      => true
  `*`, `"a"`        => true
  `"b", "a"`, `"a"` => true
  `"b"`, `"a"`      => false
  `"b", *`, `"a"`   => false
  `W/"a"`, `"a"`    => false
  `a`, `"a"`        => false
  "", `"a"`         => false
}

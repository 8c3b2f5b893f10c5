// The library ignores a body that a handler doesn't ask for. This refuses it instead, since its
// sender meant something by it.
import json { Json }
import server/http
import ./refusals

data NoFields is Json {}

// For a write that takes no body. Fails with 400 unless it's empty or `{}`.
pub fn check_no_body(body: http.Body) {
  if body.bytes.is_empty() { return }
  _ = json.decode_strict<NoFields>(body.bytes) catch _ { fail refusals.unexpected_body() }
}

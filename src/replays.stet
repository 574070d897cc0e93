// A write that repeats an idempotency key gets the response that was stored for the first, which
// may name a guest who has since been forgotten.
import json { Json }
import server/http { Response }
import ./state { database, State }

// If this is such a response, `rename` gives its body the names that people have now.
pub fn with_current_names<T: Json>(take response: Response, rename: fn(State, edit T)) -> Response {
  if not response.is_repeat { return response }
  stored = response.bytes()?.utf8() else panic("the route stored plain JSON")
  var body = json.try_decode<T>(stored) else panic("the route stored a T")
  rename(database.state(), edit body)
  http.json_of(response.status, body).as_repeat()
}

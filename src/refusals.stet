// Refusals that tell a client more than an `error.Error` can.
import format
import json { Json }
import server/http { Response }

// An error's usual body, followed by the fields of `details`.
data Body<T> { error: Text, message: Text, details: format.Flat<T> }
Body<T: Json> is Json

// Like `error.conflict`, but it's returned from a route and not failed with.
pub fn conflict<T: Json>(message: Str, code: Str, take details: T) -> Response {
  http.json(409, json.encode(Body { error: code, message, details: format.Flat(details) }))
}

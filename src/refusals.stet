// The library's errors can't carry an id that the client sent, so these replies have their shape.
import json { Json }
import server/http { Response }
import ./equipment { Need }
import ./problems { Problem }

data Refusal is Json {
  error: Text,
  message: Text,
  unknown_equipment: List<Need>? = none,
  problems: List<Problem>? = none,
}

pub fn bad_batch(message: Str, unknown_equipment: List<Need>? = none) -> Response {
  http.json(422, json.encode(Refusal { error: "bad_batch", message, unknown_equipment }))
}

pub fn would_break_menu(problems: List<Problem>) -> Response {
  message = "The committed menu wouldn't pass with this setup."
  http.json(409, json.encode(Refusal { error: "would_break_menu", message, problems }))
}

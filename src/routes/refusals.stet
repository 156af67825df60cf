// Refusals that quote what someone typed.
import error
import json
import server/http { Request, Response }

// An error's own message may be logged, so a ticket's number or a machine's name comes as a value
// of its sentence.
pub fn with_values_filled_in(_request: Request, failure: error.Error) -> Response {
  (sentence, values) = failure.sentence() else fail failure
  var message = sentence
  for (name, value) in values { message = message.replace("\{{name}}", value) }
  body = json.object().put("error", failure.client_code()).put("message", message)
  http.json(failure.status, body.finish())
}

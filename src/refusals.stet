// The 409s that quote a ticket's number or a machine's name.
//
// **A route that can fail with one has to be added inside
// `router.with_errors(refusals.with_values_filled_in, …)`.** An error's own message may be logged,
// so it can't hold what someone typed. The name travels beside it, and only that wrapper puts it in
// the reply. Without it, the caller gets the wording that has no name.
import error { Sentence }
import json
import server/http { Request, Response }

pub fn copied_log(machine: Str) -> error.Error {
  quoting(
    machine,
    code: "log_exists",
    sentence: `The batch already has that log, from "{name}".`,
    without_name: "The batch already has that log.",
  )
}

pub fn ticket_exists(number: Str) -> error.Error {
  quoting(
    number,
    code: "ticket_exists",
    sentence: `The batch already has that ticket, as "{name}".`,
    without_name: "The batch already has that ticket.",
  )
}

pub fn span_overlaps(number: Str) -> error.Error {
  quoting(
    number,
    code: "span_overlaps",
    sentence: `That span overlaps the one on ticket "{name}".`,
    without_name: "That span overlaps another ticket's.",
  )
}

pub fn empty_span(number: Str) -> error.Error {
  quoting(
    number,
    code: "empty_span",
    sentence: `The span on ticket "{name}" has no logged grain. Check its machine and its times.`,
    without_name: "A span has no logged grain.",
  )
}

pub fn broken_span(number: Str) -> error.Error {
  quoting(
    number,
    code: "broken_span",
    sentence: `The log lost too many rows in the span on ticket "{name}". Enter it with no span, or weigh another load.`,
    without_name: "A span's log has lost too many rows.",
  )
}

pub fn bad_factor(machine: Str) -> error.Error {
  quoting(
    machine,
    code: "bad_factor",
    sentence: `The factor for "{name}" is under 0.5 or over 2. A time may be wrong, or tickets missing.`,
    without_name: "A machine's factor is under 0.5 or over 2.",
  )
}

// The server also falls back on `without_name` for a request that has timed out.
fn quoting(
  name: Str,
  take code: Sentence,
  sentence: Literal,
  take without_name: Sentence,
) -> error.Error {
  error.with_sentence(error.conflict(without_name, code), sentence, [("name", name)])
}

pub fn with_values_filled_in(_request: Request, failure: error.Error) -> Response {
  (sentence, values) = failure.sentence() else fail failure
  var message = sentence
  for (name, value) in values { message = message.replace("\{{name}}", value) }
  body = json.object().put("error", failure.client_code()).put("message", message)
  http.json(failure.status, body.finish())
}

// A batch's settings, logs and tickets, and which logs and tickets it takes.
import error
import json { Json }
import /src/harvest/cleaning { Filters, Reading }
import /src/harvest/ground { CellSize }
import /src/harvest/scale { Moisture, Ticket }
import /src/harvest/sensors { Machine }
import /src/refusals
import /src/spelling
import ./log_entry { LogEntry }
import ./spans { spans_clash }

const max_logs = 500
const max_tickets = 2000

// About 140 hours of combining.
const max_readings = 500_000

// The standard moisture depends on the crop and the market, so it has no default.
pub data Settings is Json {
  standard_moisture_percent: Moisture,
  cell_size_m: CellSize = 10,
  filters: Filters = Filters {},
}

// Everything that a preview and a grid are worked out from. Logs are in the order of their upload.
pub data Inputs {
  settings: Settings,
  logs: Map<Text, LogEntry> = Map(),
  tickets: Map<Text, Ticket> = Map(),
}

// These are the two causes of `log_exists`. A copy comes first, since its refusal names the machine
// that the file was sent for. `has_same_samples` is given the id of a log that's here.
pub fn Inputs.check_log_is_new(
  self,
  entry: LogEntry,
  has_same_samples: fn(Str) -> Bool fails error.Error,
) {
  // A copy would be paid for again, whatever machine it's put down to.
  for id, other in @logs {
    if entry.may_be_copy_of(other) and has_same_samples(id) {
      fail refusals.copied_log(other.machine)
    }
  }

  if @logs.any((_, other) => other.clashes_with(entry)) {
    fail error.conflict("That machine already has a log for that time.", code: "log_exists")
  }
}

// The log has to have passed `check_log_is_new`.
pub fn Inputs.add_log(edit self, id: Str, take entry: LogEntry) {
  if @logs.size >= max_logs
      or @logs.values().sum(other => other.readings) + entry.readings > max_readings {
    fail error.conflict(
      "A batch has at most {max_logs} logs and {max_readings} readings.",
      code: "batch_full",
    )
  }

  @logs[id] = entry
}

pub fn Inputs.put_ticket(edit self, number: Str, ticket: Ticket) {
  spec is_known = (old @tickets).any((other, _) => other.trim().equals_no_case_ascii(number.trim()))
  spec overlaps = (old @tickets).any((other, its) => other != number and spans_clash(its, ticket))

  // Typing a number again never adds a load, whatever its capitals or the spaces around it.
  claim if is_known { @tickets.size == old @tickets.size }

  // Unless its span overlaps another ticket's, any ticket can be corrected, and any other load is
  // taken while there's room.
  claim if overlaps {
    fails
  } else if (old @tickets).has(number) or (not is_known and old @tickets.size < 2000) {
    succeeds
  }

  claim if succeeds { @tickets.get(number) == some(ticket) } else { identical(self, old self) }
  claim every other: Text {
    if other != number { @tickets.get(other) == (old @tickets).get(other) }
  }

  if not @tickets.has(number) {
    if @tickets.keys().first_where(other => spelling.is_same(other, number)) is some(twin) {
      fail refusals.ticket_exists(twin)
    }

    if @tickets.size >= max_tickets {
      fail error.conflict("A batch has at most {max_tickets} tickets.", code: "batch_full")
    }
  }

  @check_span(number, ticket)
  @tickets[number] = ticket
}

// A ticket never clashes with the one that it replaces.
fn Inputs.check_span(self, number: Str, ticket: Ticket) {
  claim fails == @tickets.any((other, its) => other != number and spans_clash(its, ticket))

  for other, its in @tickets {
    if other != number and spans_clash(its, ticket) { fail refusals.span_overlaps(other) }
  }
}

pub fn Inputs.net_kg(self) -> Int { @tickets.values().sum(ticket => ticket.net_kg) }

pub fn Inputs.standard_kg(self) -> Int {
  scale.standard_kg(@tickets.values(), @settings.standard_moisture_percent)
}

// `readings` are those of these logs, once they've been cleaned.
pub fn Inputs.machines(self, readings: [Reading]) -> List<Machine> {
  sensors.calibrate(@logs.map((_, entry) => entry.machine), @tickets, readings)
}

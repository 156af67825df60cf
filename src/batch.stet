// One field's harvest in one season, from its first log until it's accepted.
import error
import json { Json }
import server/store
import ./farm { Name }
import ./harvest/cleaning { Filters }
import ./harvest/ground { CellSize, WidthM }
import ./harvest/scale { Moisture, Ticket }
import ./harvest/track { DelaySeconds }

const max_logs = 500
const max_tickets = 2000

// About 140 hours of combining.
const max_readings = 500_000

// The standard moisture depends on the crop and the market, so it has no default.
pub data Settings is Json {
  standard_moisture_percent: Moisture,
  cell_size_m: CellSize = 10,
  filters: Filters = Filters {},
}

// A log, apart from its samples, which are large and never change.
pub data LogEntry {
  machine: Name,
  width_m: WidthM,
  delay_s: DelaySeconds,
  uploaded_by: Text,
  starts: Moment,
  ends: Moment,
  readings: Size,
  restored: Set<Int> = Set(),  // the numbers of readings, which count from 1
}

// Any reading can be restored, and is then used whatever the filters say, now or later.
pub fn LogEntry.restore(edit self, numbers: [Int]) {
  claim succeeds == numbers.all(number => 1 <= number <= @readings)
  claim if succeeds {
    every number in numbers { @restored.has(number) }
  }

  @check_numbers(numbers)
  @restored.extend(numbers)
}

// Leaves these readings to the filters again.
pub fn LogEntry.unrestore(edit self, numbers: [Int]) {
  @check_numbers(numbers)
  for number in numbers { _ = @restored.swap_remove(number) }
}

fn LogEntry.check_numbers(self, numbers: [Int]) {
  if numbers.any(number => number < 1 or number > @readings) {
    fail error.bad_request("That log's readings are numbered from 1 to {@readings}.")
  }
}

fn LogEntry.clashes_with(self, other: LogEntry) -> Bool {
  is_same_machine = @machine.trim().equals_no_case_ascii(other.machine.trim())
  is_same_machine and @starts <= other.ends and other.starts <= @ends
}

// Everything that a preview and a grid are worked out from. Logs are in the order of their upload.
pub data Inputs {
  settings: Settings,
  logs: Map<Text, LogEntry> = Map(),
  tickets: Map<Text, Ticket> = Map(),
}

pub fn Inputs.add_log(edit self, id: Str, take entry: LogEntry) {
  if @logs.any((_, other) => other.clashes_with(entry)) {
    fail error.conflict("That machine already has a log for that time.", code: "log_exists")
  }

  if @logs.size >= max_logs
      or @logs.values().sum(other => other.readings) + entry.readings > max_readings {
    fail error.conflict(
      "A batch has at most {max_logs} logs and {max_readings} readings.",
      code: "batch_full",
    )
  }

  @logs[id] = entry
}

pub fn Inputs.put_ticket(edit self, number: Str, ticket: Ticket) {
  if @tickets.size >= max_tickets and not @tickets.has(number) {
    fail error.conflict("A batch has at most {max_tickets} tickets.", code: "batch_full")
  }

  @tickets[number] = ticket
}

pub fn Inputs.net_kg(self) -> Int { @tickets.values().sum(ticket => ticket.net_kg) }

pub fn Inputs.standard_kg(self) -> Int {
  scale.standard_kg(@tickets.values(), @settings.standard_moisture_percent)
}

// The revision names one version of the inputs.
pub type Batch {
  pub readonly field: Text,
  pub readonly season: Name,
  pub readonly inputs: Inputs,
  pub readonly revision: Int = 1,
}

pub Batch is store.Row
pub Batch is Equal

pub fn Batch.new(field: Str, season: Name, settings: Settings) -> Batch {
  Batch { field, season, inputs: Inputs { settings } }
}

// This is the only way to change the inputs.
pub fn Batch.revise(edit self, take inputs: Inputs) {
  claim identical(@inputs, inputs) and @revision == old @revision + 1

  @inputs = inputs
  @revision += 1
}

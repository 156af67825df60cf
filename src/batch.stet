// One field's harvest in one season, from its first log until it's accepted.
import error
import json { Json }
import server/store
import ./batch/log_entry { LogEntry }
import ./batch/spans { spans_clash }
import ./farm { Name }
import ./harvest/cleaning { Filters, Reading }
import ./harvest/grid { Grid }
import ./harvest/ground { CellSize }
import ./harvest/scale { Moisture, Ticket }
import ./harvest/sensors { Machine }
import ./refusals
import ./spelling

const max_logs = 500
const max_tickets = 2000

// About 140 hours of combining.
const max_readings = 500_000

// The standard moisture depends on the crop and the market, so it has no default.
pub data Settings is Json {
  standard_moisture_percent: Moisture,
  cell_size_m: CellSize = 10,
  filters: Filters = Filters {},
}

// Everything that a preview and a grid are worked out from. Logs are in the order of their upload.
pub data Inputs {
  settings: Settings,
  logs: Map<Text, LogEntry> = Map(),
  tickets: Map<Text, Ticket> = Map(),
}

// `original` is the log here that has the same samples, if there is one. The first two refusals are
// both `log_exists`. A copy's comes first, since it names the machine that the file was sent for.
pub fn Inputs.add_log(edit self, id: Str, take entry: LogEntry, original: LogEntry?) {
  // A copy would be paid for again, whatever machine it's put down to.
  if original is some(copied) { fail refusals.copied_log(copied.machine) }
  if @logs.any((_, other) => other.clashes_with(entry)) {
    fail error.conflict("That machine already has a log for that time.", code: "log_exists")
  }

  if @logs.size >= max_logs
      or @logs.values().sum(other => other.readings) + entry.readings > max_readings {
    fail error.conflict(
      "A batch has at most {max_logs} logs and {max_readings} readings.",
      code: "batch_full",
    )
  }

  @logs[id] = entry
}

pub fn Inputs.put_ticket(edit self, number: Str, ticket: Ticket) {
  spec is_known = (old @tickets).any((other, _) => other.trim().equals_no_case_ascii(number.trim()))
  spec overlaps = (old @tickets).any((other, its) => other != number and spans_clash(its, ticket))

  // Typing a number again never adds a load, whatever its capitals or the spaces around it.
  claim if is_known { @tickets.size == old @tickets.size }

  // Unless its span overlaps another ticket's, any ticket can be corrected, and any other load is
  // taken while there's room.
  claim if overlaps {
    fails
  } else if (old @tickets).has(number) or (not is_known and old @tickets.size < 2000) {
    succeeds
  }

  claim if succeeds { @tickets.get(number) == some(ticket) } else { identical(self, old self) }
  claim every other: Text {
    if other != number { @tickets.get(other) == (old @tickets).get(other) }
  }

  if not @tickets.has(number) {
    if @tickets.keys().first_where(other => spelling.is_same(other, number)) is some(twin) {
      fail refusals.ticket_exists(twin)
    }

    if @tickets.size >= max_tickets {
      fail error.conflict("A batch has at most {max_tickets} tickets.", code: "batch_full")
    }
  }

  @check_span(number, ticket)
  @tickets[number] = ticket
}

// A ticket never clashes with the one that it replaces.
fn Inputs.check_span(self, number: Str, ticket: Ticket) {
  claim fails == @tickets.any((other, its) => other != number and spans_clash(its, ticket))

  for other, its in @tickets {
    if other != number and spans_clash(its, ticket) { fail refusals.span_overlaps(other) }
  }
}

pub fn Inputs.net_kg(self) -> Int { @tickets.values().sum(ticket => ticket.net_kg) }

pub fn Inputs.standard_kg(self) -> Int {
  scale.standard_kg(@tickets.values(), @settings.standard_moisture_percent)
}

// Here and below, `readings` are those of these logs, once they've been cleaned.
pub fn Inputs.machines(self, readings: [Reading]) -> List<Machine> {
  sensors.calibrate(@logs.map((_, entry) => entry.machine), @tickets, readings)
}

fn Inputs.corrections(self, readings: [Reading]) -> Map<Int, F64> {
  sensors.corrections(@machines(readings)) catch e {
    fail match e {
      :empty_span(number) => refusals.empty_span(number)
      :broken_span(number) => refusals.broken_span(number)
      :bad_factor(machine) => refusals.bad_factor(machine)
    }
  }
}

fn Inputs.grid_from(self, readings: [Reading]) -> Grid {
  claim if succeeds {
    result.cells.sum(cell => cell.kg)
      == scale.standard_kg(@tickets.values(), @settings.standard_moisture_percent)
  }

  claim if succeeds {
    result.cells.sum(cell => cell.area_m2)
      == SpecSet.of(readings.flat_map(grid.harvested_by)).size()
  }

  if @tickets.is_empty() {
    fail error.conflict("The batch has no scale tickets.", code: "no_tickets")
  }

  total_kg = @standard_kg()
  factors = @corrections(readings)
  grid.survey(readings, @settings.cell_size_m, factors).scaled_to(total_kg) catch e {
    fail match e {
      :no_grain => error.conflict("No reading that's used has any grain.", code: "no_grain")
      :too_large =>
        error.conflict("The cells span over {grid.max_hectares} hectares.", code: "too_large")
    }
  }
}

// A grid that's waiting to be accepted, with the weights that it was scaled to.
pub type Draft { pub readonly grid: Grid, tickets: List<Ticket>, standard: Moisture }
  claim @grid.cells.sum(cell => cell.kg) == scale.standard_kg(@tickets, @standard)

pub fn Draft.is_for(self, inputs: Inputs) -> Bool {
  @tickets == inputs.tickets.values() and @standard == inputs.settings.standard_moisture_percent
}

pub fn Inputs.draft_from(self, readings: [Reading]) -> Draft {
  claim if succeeds { result.is_for(self) }

  Draft {
    grid: @grid_from(readings),
    tickets: @tickets.values(),
    standard: @settings.standard_moisture_percent,
  }
}

// The revision names one version of the inputs.
pub type Batch {
  pub readonly field: Text,
  pub readonly season: Name,
  pub readonly inputs: Inputs,
  pub readonly revision: Int = 1,
  pub readonly is_accepted: Bool = false,
}

pub Batch is store.Row
pub Batch is Equal

pub fn Batch.new(field: Str, season: Name, settings: Settings) -> Batch {
  Batch { field, season, inputs: Inputs { settings } }
}

pub fn Batch.check_open(self) {
  if @is_accepted {
    fail error.conflict("The batch is accepted. Reopen it first.", code: "accepted")
  }
}

// This is the only way to change the inputs.
pub fn Batch.revise(edit self, take inputs: Inputs) {
  claim fails == old @is_accepted
  claim if fails { identical(self, old self) }
  claim if succeeds {
    identical(@inputs, inputs) and @revision == old @revision + 1
  }

  @check_open()
  @inputs = inputs
  @revision += 1
}

pub fn Batch.is_open_at(self, revision: Int) -> Bool { not @is_accepted and @revision == revision }

pub fn changed_since_preview() -> error.Error {
  error.conflict("The batch has changed since that revision. Preview it again.", code: "stale")
}

pub fn Batch.accept(edit self, previewed: Int) {
  claim succeeds == (not old @is_accepted and previewed == old @revision)
  claim identical(self, Batch { ..old self, is_accepted: succeeds or old @is_accepted })

  @check_open()
  if previewed != @revision { fail changed_since_preview() }
  @is_accepted = true
}

// This makes a new revision, so that an approval which arrives late can't undo it.
pub fn Batch.reopen(edit self) {
  claim succeeds == old @is_accepted
  claim if fails { identical(self, old self) }
  claim if succeeds {
    @revision > old @revision
      and identical(self, Batch { ..old self, is_accepted: false, revision: @revision })
  }

  if not @is_accepted {
    fail error.conflict("The batch hasn't been accepted.", code: "not_accepted")
  }

  @is_accepted = false
  @revision += 1
}

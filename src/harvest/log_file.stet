// Reads a combine's log, which is a CSV file with at most one row for each second. A logger may
// write less often, and may lose rows.
import csv
import error

// Over a day at one reading a second.
pub const max_readings = 100_000

pub type Latitude = F64 where -90.0 <= it <= 90.0
pub type Longitude = F64 where -180.0 <= it <= 180.0

// In kilograms a second. The largest combines reach about 50.
pub type Flow = F64 where 0.0 <= it <= 1000.0

// Where the combine was, and what its sensor read at the same moment.
pub data Sample { time: Moment, latitude: Latitude, longitude: Longitude, flow_kg_s: Flow }
Sample is csv.Csv

pub fn Sample.second(self) -> Int { @time.seconds() }

// Whether two logs have the same seconds, positions and flows, however their files were written.
pub fn is_copy(samples: [Sample], of: [Sample]) -> Bool {
  samples.map(sample => sample.measured()) == of.map(sample => sample.measured())
}

fn Sample.measured(self) -> (Int, F64, F64, F64) { (@second(), @latitude, @longitude, @flow_kg_s) }

// Returns at least one sample, and each is in a later second than the one before. A file with any
// bad row is refused whole, so that no reading is dropped without a word.
pub fn parse(bytes: [u8]) -> List<Sample> {
  text = bytes.utf8() else fail error.bad_request("the log isn't UTF-8 text")
  samples = read_rows(text) catch e {
    match e {
      csv.ParseError(problem) => fail problem.error()
      csv.RecordError(problem) => fail problem.error()
      error.Error(refused) => fail refused
    }
  }

  if samples.is_empty() { fail error.bad_request("the log has no readings") }
  samples
}

fn read_rows(text: Str) -> List<Sample> {
  var rows = csv.named_line_reader_with(csv.Options {
    header_rules: csv.HeaderRules { duplicate_names: :first },
    max_row_bytes: text.size + 1,
    max_cells: 1000,
  })

  var samples = List<Sample>(), rest = text
  while not rest.is_empty() {
    end = rest.find('\n').map(at => at + 1) else rest.size
    is_row = read_line(edit rows, rest[..end])
    rest = rest[end..]
    if not is_row { continue }
    if samples.is_empty() { check_names(rows.names) }
    if samples.size == max_readings {
      fail error.bad_request("a log has at most {max_readings} readings")
    }

    // allow(mass-assignment): every field of a sample is the sender's to set
    var sample = rows.decode<Sample>(csv.RecordOptions { trim_cells: true })
    if samples.first() is some(first) { sample.time = nearest_tick(first.time, sample.time) }
    if samples.last() is some(previous) and sample.second() <= previous.second() {
      fail error.bad_request("line {rows.line} isn't in a later second than the line before")
    }

    samples.push(sample)
  }

  samples
}

// Returns false for the header or a blank line. CSV lets a quoted cell run over the end of its
// line, but then two ditto marks would swallow the rows between them.
fn read_line(edit rows: csv.LineReader, line: Str) -> Bool {
  match rows.add_line(line) {
    :row => true
    :need_input if rows.is_mid_row() =>
      fail error.bad_request("line {rows.line} has a quote that isn't closed on that line")
    :need_input => false
    :invalid(kind) => fail csv.ParseError { line: rows.error_line(), kind }
  }
}

// Only the columns that are ignored may be repeated. Names are trimmed as `decode` trims them.
fn check_names(names: [Text]) {
  for column in csv.column_names<Sample>() {
    if names.count(name => name.trim_chars(ascii_set(" \t")) == column) > 1 {
      fail error.with_field(error.bad_request("the log has two columns with this name"), column)
    }
  }
}

// A logger's clock wanders, so a row is put a whole number of seconds after the first. A half goes
// up.
fn nearest_tick(first: Moment, time: Moment) -> Moment {
  first + (time - first + 500ms).round_down(1s)
}

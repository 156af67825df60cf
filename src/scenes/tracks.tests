// Logs that are written out row by row, for tests that need round figures. The grain is in the row
// where it was cut. For a combine whose sensor is late, see harvest/drive.tests.
import /src/harvest/drive
import /src/harvest/log_file { Flow }
import /src/harvest/plane { Point }

// The seconds count from 10:00 UTC on 2026-08-01, and the metres from the field's origin.
pub data Row { second: Int, east: F64, north: F64, flow: Flow }
pub data Track { rows: List<Row> }

// A lane goes north at 2 m/s from 10:00, with a row each second. So 51 rows are 100 m.
pub fn lane(east: F64, flow: Flow, rows: Int = 51) -> Track {
  Track {
    rows: List.filled_by(rows, second => Row { second, east, north: 2.0 * F64(second), flow }),
  }
}

// Adds a row, a second after the last.
pub fn Track.move_to(edit self, east: F64, north: F64, flow: Flow) {
  @rows.push(Row { second: @rows[@rows.size - 1].second + 1, east, north, flow })
}

// Goes on north from the last row, or south if the step is negative.
pub fn Track.straight_on(take self, count: Int, step_m: F64, flow: Flow) -> Track {
  Row { east, north, .. } = @rows[@rows.size - 1]
  for step in 1..=count { @move_to(east, north + step_m * F64(step), flow) }
  self
}

pub fn Track.a_minute_later(self) -> Track {
  Track { rows: @rows.map(row => Row { ..row, second: row.second + 60 }) }
}

// Leaves out the rows of `count` seconds, starting at the second `from`.
pub fn Track.lacking(self, count: Int, from: Int) -> Track {
  Track { rows: @rows.filter(row => not (from <= row.second < from + count)) }
}

// Positions have seven decimals, as a logger's do.
pub fn Track.csv(self) -> Text {
  var file = "time,latitude,longitude,flow_kg_s\n"
  for Row { second, east, north, flow } in @rows {
    (latitude, longitude) = drive.field().degrees_of(Point { east, north })
    time = "2026-08-01T10:{(second / 60).zero_pad(2)}:{(second % 60).zero_pad(2)}Z"
    file.add("{time},{latitude.to_fixed(7)},{longitude.to_fixed(7)},{flow}\n")
  }

  file
}

// The file of a combine that stands still, with a row at each of these seconds past 10:00.
pub fn parked_at(seconds: [Str]) -> Text {
  rows = seconds.map(second => "2026-08-01T10:00:{second}Z,52,1,8\n").join("")
  "time,latitude,longitude,flow_kg_s\n{rows}"
}

// Adds columns to a file. `cells_in` is given each row's number, from 1.
pub fn with_columns(file: Str, names: Str, cells_in: fn(Int) -> Text) -> Text {
  var wider = ""
  for row, line in file.lines() {
    wider.add("{line},{if row == 0 { names } else { cells_in(row) }}\n")
  }

  wider
}

const header = "time,latitude,longitude,flow_kg_s\n"

fn why_refused(text: Str) -> Text {
  _ = parse(text) catch e { return e.public_message() }
  "accepted"
}

test "columns are found by name, and others are ignored" {
  text =
    "flow_kg_s,speed,time,longitude,latitude\r\n8.5,5,2026-08-01T12:00:00+02:00, -1.25,52.5\r\n"
  [sample] = parse(text) else panic("there's one row")
  expect "{sample.time}" == "2026-08-01T10:00:00.000Z"
  expect (sample.latitude, sample.longitude, sample.flow_kg_s) == (52.5, -1.25, 8.5)
}

test "a bad row refuses the file, and names its line" {
  row = each(
    "2026-08-01T10:00:00Z,52,1,8",
    "2026-08-01T09:59:59Z,52,1,8",
    "2026-08-01T10:00:00.499Z,52,1,8",
    "noon,52,1,8",
    "2026-08-01T10:00:01Z,91,1,8",
    "2026-08-01T10:00:01Z,52,181,8",
    "2026-08-01T10:00:01Z,52,1,-1",
    "2026-08-01T10:00:01Z,52,1,NaN",
    "2026-08-01T10:00:01Z,52,1,",
    "2026-08-01T10:00:01Z,52,1",
  )

  expect why_refused("{header}2026-08-01T10:00:00Z,52,1,8\n{row}\n").contains("line 3")
}

type Microseconds = Int where 0 <= it < 1_000_000

// A row comes this many seconds after the last, and up to half a second early or late.
data Tick { seconds: Gap, wander: Microseconds }
type Gap = Int where 0 <= it <= 10

test "however a clock wanders, each row is in the second that it was meant for" (
  first_second: i32,
  phase: Microseconds,
  ticks: List<Tick>,
) {
  starts = Moment.from_seconds(first_second) + phase * 1us
  var text = "{header}{starts},52,1,8\n", meant: List<Int> = [first_second], elapsed = 0
  for at, tick in ticks {
    elapsed += tick.seconds
    text.add("{starts + elapsed * 1s + tick.wander * 1us - 500ms},52,1,8\n")
    meant.push(first_second + elapsed)
    if tick.seconds == 0 {
      expect why_refused(text).contains("line {at + 3} ")
      return
    }
  }

  expect parse(text).map(sample => sample.second()) == meant
}

// What someone might type in a column of notes.
table Note | cell: Str     | is_whole: Bool {
  empty    | ""            | true
  plain    | "wet"         | true
  comma    | `"wet, laid"` | true
  inches   | `"5"" high"`  | true
  nothing  | `""`          | true
  ditto    | `"`           | false
  opened   | `"wet`        | false
  escaped  | `"5""`        | false
  closed   | `laid"`       | false
}

data Line { note: Note, is_after_blank: Bool, ends_in_crlf: Bool }

test "every row of a log becomes a reading, or the first line with a stray quote is named" (
  lines: [Line; 5],
  are_notes_first: Bool,
  has_last_ending: Bool,
) {
  var text = "", number = 0, first_stray: Int? = none
  for at, line in lines {
    ending = if line.ends_in_crlf { "\r\n" } else { "\n" }
    if line.is_after_blank { text.add(ending) }
    number += if line.is_after_blank { 2 } else { 1 }
    cells = if at == 0 { header.trim() } else { "{Moment.from_seconds(at)},52,1,8" }
    text.add(if are_notes_first { "{line.note.cell},{cells}" } else { "{cells},{line.note.cell}" })
    if at < 4 or has_last_ending { text.add(ending) }
    if first_stray is none and not line.note.is_whole { first_stray = number }
  }

  if first_stray is some(stray) {
    expect "{why_refused(text)} ".contains("line {stray} ")
  } else {
    expect parse(text).map(sample => sample.second()) == [1, 2, 3, 4]
  }
}

// A further column, which comes before the four or after them.
data Extra { name: Column, is_padded: Bool, is_before: Bool }

table Column | header: Str | is_read: Bool {
  unit       | "unit"      | false
  unnamed    | ""          | false
  capital    | "Time"      | false
  longer     | "time_zone" | false
  time       | "time"      | true
  latitude   | "latitude"  | true
  longitude  | "longitude" | true
  flow       | "flow_kg_s" | true
}

test "further columns make no difference, unless one repeats a column that's read" (
  extras: [Extra; 3],
) {
  var names = "{header.trim()}", cells = "2026-08-01T10:00:00Z,52,1,8"
  plain = parse("{names}\n{cells}")
  for Extra { name, is_padded, is_before } in extras {
    written = if is_padded { " {name.header}\t" } else { "{name.header}" }
    names = if is_before { "{written},{names}" } else { "{names},{written}" }
    cells = if is_before { "7,{cells}" } else { "{cells},7" }
  }

  (text, repeats) = ("{names}\n{cells}", extras.filter(extra => extra.name.is_read))
  if repeats.is_empty() {
    expect parse(text) == plain
  } else {
    expect repeats.any(extra => why_refused(text).starts_with("{extra.name.header}: "))
  }
}

expect why_refused("\u{feff}{header}2026-08-01T10:00:00Z,52,1,8") == "accepted"
expect why_refused(header) == "the log has no readings"
expect why_refused("time,latitude,longitude\n2026-08-01T10:00:00Z,52,1\n").contains("flow_kg_s")
expect parse([0xff, 0xfe]) fails error.Error { status: 400, .. }

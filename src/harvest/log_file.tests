const header = "time,latitude,longitude,flow_kg_s\n"

fn why_refused(text: Str) -> Text {
  _ = parse(text) catch e { return e.public_message() }
  "accepted"
}

test "columns are found by name, and others are ignored" {
  text =
    "flow_kg_s,speed,time,longitude,latitude\r\n8.5,5,2026-08-01T12:00:00+02:00, -1.25,52.5\r\n"
  [sample] = parse(text) else panic("there's one row")
  expect "{sample.time}" == "2026-08-01T10:00:00.000Z"
  expect (sample.latitude, sample.longitude, sample.flow_kg_s) == (52.5, -1.25, 8.5)
}

test "a bad row refuses the file, and names its line" {
  row = each(
    "2026-08-01T10:00:00Z,52,1,8",
    "2026-08-01T09:59:59Z,52,1,8",
    "2026-08-01T10:00:00.5Z,52,1,8",
    "noon,52,1,8",
    "2026-08-01T10:00:01Z,91,1,8",
    "2026-08-01T10:00:01Z,52,181,8",
    "2026-08-01T10:00:01Z,52,1,-1",
    "2026-08-01T10:00:01Z,52,1,NaN",
    "2026-08-01T10:00:01Z,52,1,",
    "2026-08-01T10:00:01Z,52,1",
  )

  expect why_refused("{header}2026-08-01T10:00:00Z,52,1,8\n{row}\n").contains("line 3")
}

expect why_refused(header) == "the log has no readings"
expect why_refused("time,latitude,longitude\n2026-08-01T10:00:00Z,52,1\n").contains("flow_kg_s")
expect parse([0xff, 0xfe]) fails error.Error { status: 400, .. }

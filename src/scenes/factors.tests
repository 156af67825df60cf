// The factors that spans give the machines, and the spans and factors that are refused.
import server/scenarios
import /src/main { with_server }
import ./crew { Crew, Load, greens_load, start_farm, weigh }
import ./tracks { lane }

// Each machine's name and factor, as in "red 1, green 0.833".
fn Crew.factors(self, batch: Str) -> Text {
  preview = @manager.get("{batch}/preview")
  List
    .filled_by(preview.int_at("machines.size"), at => {
      "{preview.text_at("machines.{at}.machine")} {preview.json_at("machines.{at}.factor")}"
    })
    .join(", ")
}

fn Crew.span_weights(self, batch: Str, machine: Int) -> List<(Int, Int)> {
  (preview, spans) = (@manager.get("{batch}/preview"), "machines.{machine}.spans")
  List.filled_by(preview.int_at("{spans}.size"), at => {
    (preview.int_at("{spans}.{at}.net_kg"), preview.int_at("{spans}.{at}.logged_kg"))
  })
}

// Returns the code with which the batch is refused. The message has to quote `named`.
fn Crew.refusal_naming(self, batch: Str, named: Str) -> Text {
  refused = @accept(batch)
  expect refused.status() == 409 and refused.text_at("message").contains("\"{named}\"")
  expect @manager.get(batch).json_at("is_accepted") == "false"
  refused.text_at("error")
}

test "a load that one machine cut alone puts its sensor right" with scenarios {
  with_server(() => {
    crew = start_farm("ann")
    batch = crew.two_lanes([], [400, 1640])
    expect crew.factors(batch) == "red 0.909, green 0.909"
    expect crew.try_grid(batch, "kg")[8..10] == [93, 111]
    expect (crew.area_m2(batch), crew.manager.get("{batch}/preview").int_at("kept")) == (2000, 90)
    readings = crew.manager.get("{batch}/readings").json_at("items")

    crew.enter(batch, "A1", greens_load())
    expect crew.try_grid(batch, "kg") == List.filled(20, 102)
    expect (crew.area_m2(batch), crew.manager.get("{batch}/preview").int_at("kept")) == (2000, 90)
    expect crew.manager.get("{batch}/readings").json_at("items") == readings
    preview = crew.manager.get("{batch}/preview")
    expect preview.json_at("machines.0")
      == `{"machine":"red","logged_kg":1020,"factor":1,"spans":[]}`
    expect (preview.int_at("machines.1.logged_kg"), preview.json_at("machines.1.factor"))
      == (1224, "0.833")
    expect preview.json_at("machines.1.spans")
      == `[{"from":"2026-08-01T10:00:10.000Z","to":"2026-08-01T10:00:30.000Z","net_kg":400,"logged_kg":480}]`
  })
}

test "a factor goes by the wet weight, however the machine's name is typed" with scenarios {
  with_server(() => {
    crew = start_farm("ann")
    batch = crew.two_lanes([Load { ..greens_load(), machine: " GREEN", moisture: 22.6 }], [1640])
    expect crew.factors(batch) == "red 1, green 0.833"
    expect crew.try_grid(batch, "kg") == List.filled(20, 100)
  })
}

test "tickets with the same two instants share a span" with scenarios {
  with_server(() => {
    crew = start_farm("ann")
    batch =
      crew.two_lanes([Load { net_kg: 600, machine: "green", from: "10:00:00", to: "10:01:00" }], [])
    in_another_zone = `{"net_kg":420,"moisture_percent":14,"machine":"green",`
      + `"from":"2026-08-01T11:00:00+01:00","to":"2026-08-01T11:01:00+01:00"}`
    expect crew.manager.put("{batch}/tickets/A2", in_another_zone).status() == 200
    _ = weigh(crew.manager, batch, "A3", 1020, 14)
    expect crew.span_weights(batch, 1) == [(1020, 1224)]
    expect crew.try_grid(batch, "kg") == List.filled(20, 102)
  })
}

test "every machine may have a span, and one may have several" with scenarios {
  with_server(() => {
    crew = start_farm("ann")
    reds = Load { net_kg: 200, machine: "red", from: "10:00:10", to: "10:00:20" }
    both = crew.two_lanes([greens_load(), reds], [2400])
    expect crew.factors(both) == "red 1, green 0.833"
    expect crew.try_grid(both, "kg") == List.filled(20, 150)

    greens = Load { net_kg: 320, machine: "green", from: "10:00:30", to: "10:00:40" }
    twice = crew.two_lanes([greens_load(), greens], [1524])
    expect crew.factors(twice) == "red 1, green 1"
    expect crew.span_weights(twice, 1) == [(400, 480), (320, 240)]
    expect crew.try_grid(twice, "kg")[8..10] == [102, 122]
    expect crew.try_grid(twice, "kg") == crew.try_grid(crew.two_lanes([], [2244]), "kg")
  })
}

test "a span runs across a machine's logs, and the rest share a factor" with scenarios {
  with_server(() => {
    crew = start_farm("ann")
    reds = Load { net_kg: 400, machine: "red", from: "10:00:41", to: "10:01:10" }
    across = crew.two_lanes([reds], [2660])
    crew.add_log(across, "Red", lane(25.0, 20.0).a_minute_later().csv(), width_m: 10, delay_s: 0)
    expect crew.factors(across) == "red 1, green 0.833"
    expect crew.manager.get("{across}/preview").int_at("machines.0.logged_kg") == 2040
    expect crew.span_weights(across, 0) == [(400, 400)]
    expect crew.try_grid(across, "kg") == List.filled(30, 102)

    three = crew.two_lanes([Load { ..greens_load(), machine: "red" }], [2660])
    crew.add_log(three, "blue", lane(25.0, 24.0).csv(), width_m: 10, delay_s: 0)
    expect crew.factors(three) == "red 1, green 0.833, blue 0.833"
    expect crew.try_grid(three, "kg") == List.filled(30, 102)
  })
}

test "a span never stops a log from being uploaded, corrected or removed" with scenarios {
  with_server(() => {
    crew = start_farm("ann")
    (batch, manager) = (crew.open_batch(), crew.manager)
    crew.enter(batch, "A1", Load { ..greens_load(), machine: "GREEN" })
    expect crew.factors(batch) == "GREEN null"
    crew.add_log(batch, "green", lane(15.0, 24.0).csv(), width_m: 10, delay_s: 0)
    expect crew.factors(batch) == "green 0.833"

    // The span's last five readings now have no flow.
    log = crew.log_at(batch, 0)
    expect manager.patch(log, `{"delay_s":26}`).status() == 200
    expect crew.span_weights(batch, 0) == [(400, 360)]
    expect crew.operator.delete(log).status() == 204
    expect crew.factors(batch) == "GREEN null"
  })
}

test "a batch isn't accepted while a span has no logged grain" with scenarios {
  with_server(() => {
    crew = start_farm("ann")
    batch = crew.two_lanes([Load { ..greens_load(), machine: "gren" }], [1640])
    expect crew.factors(batch) == "red null, green null, gren null"
    expect crew.refusal_naming(batch, "A1") == "empty_span"

    // That comes before an earlier machine's bad factor.
    crew.enter(batch, "A3", Load { ..greens_load(), machine: "red", net_kg: 4000 })
    expect crew.factors(batch) == "red 10, green null, gren null"
    expect crew.refusal_naming(batch, "A1") == "empty_span"

    // One empty span is enough, though the machine's other has grain.
    crew.enter(batch, "A1", Load { net_kg: 400, machine: "red", from: "11:00:00", to: "12:00:00" })
    expect crew.factors(batch) == "red null, green null"
    expect crew.refusal_naming(batch, "A1") == "empty_span"
  })
}

test "a batch with a span needs factors from 0.5 to 2" with scenarios {
  with_server(() => {
    crew = start_farm("ann")
    alone = crew.two_lanes([greens_load()], [])
    expect crew.factors(alone) == "red -0.608, green 0.833"
    expect crew.refusal_naming(alone, "red") == "bad_factor"

    batch = crew.two_lanes([Load { ..greens_load(), net_kg: 239 }], [1640])
    expect crew.refusal_naming(batch, "green") == "bad_factor"
    crew.enter(batch, "A1", Load { ..greens_load(), net_kg: 240 })
    expect crew.factors(batch) == "red 1.243, green 0.5"
    cells = crew.try_grid(batch, "kg")
    expect cells.sum() == 1880 and cells[8..10] == [127, 61]

    // Red's is 2.0004, and it's named before Green's.
    crew.enter(batch, "A1", Load { ..greens_load(), net_kg: 232 })
    _ = weigh(crew.manager, batch, "A2", 2400, 14)
    expect crew.factors(batch) == "red 2, green 0.483"
    expect crew.refusal_naming(batch, "red") == "bad_factor"
  })
}

test "a batch with no span is accepted whatever its factor" with scenarios {
  with_server(() => {
    crew = start_farm("ann")
    batch = crew.two_lanes([], [22_440])
    expect crew.factors(batch) == "red 10, green 10"
    expect crew.try_grid(batch, "kg")[8..10] == [1020, 1224]
  })
}

test "a machine that logged no grain needs no factor, but a vanishing flow gets a bad one"
    with scenarios {
  with_server(() => {
    crew = start_farm("ann")
    for flow in [0.0, 1.0e-320] {
      batch = crew.two_lanes([greens_load()], [], red: lane(5.0, flow))
      expect crew.factors(batch) == "red null, green 0.833"
      if flow == 0.0 {
        expect crew.try_grid(batch, "kg") == List.filled(10, 40)
      } else {
        expect crew.refusal_naming(batch, "red") == "bad_factor"
      }
    }
  })
}

test "rows that are lost from a span stop the shares and the acceptance" with scenarios {
  with_server(() => {
    crew = start_farm("ann")
    batch = crew.two_lanes([greens_load()], [1640], green: lane(15.0, 24.0).lacking(8, from: 15))
    expect crew.shares(batch) == "null, null"
    expect crew.refusal_naming(batch, "A1") == "broken_span"
    expect crew.factors(batch) == "red 0.595, green 1.389"

    _ = weigh(crew.manager, batch, "A1", 400, 14)
    expect crew.shares(batch) == "1014, 1026"
    expect crew.try_grid(batch, "kg").sum() == 2040
  })
}

test "rows that are lost in the delay after a span break it too" with scenarios {
  with_server(() => {
    crew = start_farm("ann")
    batch = crew.two_lanes([greens_load()], [1640], green: lane(15.0, 24.0).lacking(8, from: 33))
    expect crew.shares(batch) == "1180, 860"
    _ = crew.manager.patch(crew.log_at(batch, 1), `{"delay_s":12}`)
    expect crew.shares(batch) == "null, null"
    expect crew.refusal_naming(batch, "A1") == "broken_span"
  })
}

test "a span may lose 2% of its length, and any time in which no grain flowed" with scenarios {
  with_server(() => {
    crew = start_farm("ann")
    (lost_rows, flow_around, shares) =
      each((6, 20.0, "11857, 12143"), (7, 20.0, "null, null"), (7, 0.0, "11794, 12206"))
    var green = lane(15.0, 20.0, rows: 601)
    for second in [99, 107] { green.rows[second].flow = flow_around }
    load = Load { net_kg: 6000, machine: "green", from: "10:00:00", to: "10:05:00" }
    red = lane(5.0, 20.0, rows: 601)
    batch = crew.two_lanes([load], [18_000], red, green.lacking(lost_rows, from: 100))
    expect crew.shares(batch) == shares
    if shares == "null, null" {
      expect crew.refusal_naming(batch, "A1") == "broken_span"
    } else {
      expect crew.try_grid(batch, "kg").sum() == 24_000
    }
  })
}

test "a broken span is named by its first ticket, after an empty span and before a bad factor"
    with scenarios {
  with_server(() => {
    crew = start_farm("ann")
    batch = crew.two_lanes([greens_load()], [9000], green: lane(15.0, 24.0).lacking(8, from: 15))
    crew.enter(batch, "A0", Load { ..greens_load(), net_kg: 20 })
    expect crew.factors(batch) == "red 7.76, green 1.458"
    expect crew.refusal_naming(batch, "A1") == "broken_span"
    crew.enter(batch, "A3", Load { ..greens_load(), machine: "gren" })
    expect crew.refusal_naming(batch, "A3") == "empty_span"
  })
}

test "of two broken spans, the earlier machine's is named" with scenarios {
  with_server(() => {
    crew = start_farm("ann")
    (red, green) = (lane(5.0, 20.0).lacking(8, from: 15), lane(15.0, 24.0).lacking(8, from: 15))
    reds = Load { ..greens_load(), machine: "red" }
    batch = crew.two_lanes([greens_load(), reds], [1240], red, green)
    expect crew.refusal_naming(batch, "A2") == "broken_span"
    expect weigh(crew.manager, batch, "A2", 400, 14).status() == 200
    expect crew.refusal_naming(batch, "A1") == "broken_span"
  })
}

// Previewing, listing and restoring readings, and correcting the logs that they come from.
import json
import server/scenarios
import /src/harvest/cleaning
import /src/harvest/drive { Combine, one_pass }
import /src/main { with_server }
import ./crew { discarded_by, of_logs, start_farm, weigh }
import ./tracks { Row, Track, lane }

test "a manager previews what each filter removes, and tries other settings" with scenarios {
  with_server(() => {
    crew = start_farm("ann")
    (batch, manager) = (crew.harvest(), crew.manager)
    preview = manager.get("{batch}/preview")
    expect cleaning.Reason.all.map(reason => discarded_by(preview, reason))
      == [0, 2, 9, 30, 10, 5, 6, 4, 0, 0, 0]
    expect ["readings", "kept", "discarded", "passes"].map(name => preview.int_at(name))
      == [153, 87, 66, 2]
    expect ["logged_kg", "net_kg", "standard_kg"].map(name => preview.int_at(name))
      == [1212, 1300, 1209]
    expect preview.int_at("filters.6.discarded_kg") == 72
    expect preview.int_at("harvested_area_m2") == 1700

    _ = manager.patch("{batch}/settings", `{"filters":{"pass_start_s":0}}`)
    expect discarded_by(manager.get("{batch}/preview"), :pass_start) == 0
    expect manager.get("{crew.open_batch()}/preview").int_at("readings") == 0
  })
}

test "every discarded reading is listed with its reason" with scenarios {
  with_server(() => {
    crew = start_farm("ann")
    (batch, manager) = (crew.harvest(), crew.manager)
    discarded = manager.get("{batch}/readings?status=discarded")
    expect discarded.int_at("total") == 66 and not discarded.body.contains(`"reason":null`)
    expect manager.get("{batch}/readings?status=kept").json_at("items.0.reason") == "null"

    turns = manager.get("{batch}/readings?reason=turn&limit=5")
    expect (turns.int_at("items.0.number"), turns.int_at("next")) == (50, 5)
    rest = manager.get("{batch}/readings?reason=turn&limit=5&from=5")
    expect rest.int_at("items.size") == 4 and rest.json_at("next") == "null"
    expect manager.get("{batch}/readings?from=999").int_at("items.size") == 0
    expect manager.get("{batch}/readings?log={turns.text_at("items.0.log")}").int_at("total") == 122
  })
}

test "a page has 1 to 50,000 readings, and none from another batch's log" with scenarios {
  with_server(() => {
    crew = start_farm("ann")
    (batch, other) = (crew.two_lanes([], []), crew.two_lanes([], []))
    for (limit, status) in [(50_000, 200), (0, 400), (50_001, 400)] {
      expect crew.manager.get("{batch}/readings?limit={limit}").status() == status
    }

    elsewhere = crew.manager.get("{other}/logs").text_at("items.0.id")
    expect crew.manager.get("{batch}/readings?log={elsewhere}").status() == 404
  })
}

test "a restored reading keeps its reason, and can be discarded again" with scenarios {
  with_server(() => {
    crew = start_farm("ann")
    (batch, manager) = (crew.harvest(), crew.manager)
    log = crew.log_at(batch, 0)
    expect manager.post("{log}/restore", `{"readings":[52,123]}`).status() == 400
    expect manager.post("{log}/restore", `{"readings":[0]}`).status() == 400
    expect crew.operator.post("{log}/restore", `{"readings":[50]}`).status() == 403
    expect manager.post("{log}/restore", `{"readings":[50,51,50]}`).int_at("restored") == 2

    restored = manager.get("{batch}/readings?status=restored")
    expect (restored.int_at("total"), restored.text_at("items.0.reason")) == (2, "turn")
    preview = manager.get("{batch}/preview")
    expect (discarded_by(preview, :turn), preview.int_at("filters.2.restored")) == (7, 2)
    expect preview.int_at("harvested_area_m2") == 1700

    // This one is past the end of the crop, so its ground only counts while it's restored.
    _ = manager.post("{log}/restore", `{"readings":[108]}`)
    expect manager.get("{batch}/preview").int_at("harvested_area_m2") == 1716
    _ = manager.post("{log}/unrestore", `{"readings":[50,51,108]}`)
    expect manager.get("{batch}/preview").int_at("harvested_area_m2") == 1700
  })
}

test "every reading of a batch can be restored, whatever its reason" with scenarios {
  with_server(() => {
    crew = start_farm("ann")
    (batch, manager) = (crew.harvest(), crew.manager)
    logs = manager.get("{batch}/logs")
    for at in 0..2 {
      numbers = List.filled_by(logs.int_at("items.{at}.readings"), index => index + 1)
      path = "{batch}/logs/{logs.text_at("items.{at}.id")}/restore"
      _ = manager.post(path, json.object().put("readings", numbers).finish())
    }

    preview = manager.get("{batch}/preview")
    expect ["kept", "restored", "discarded"].map(name => preview.int_at(name)) == [87, 66, 0]
  })
}

test "a flow is found across a gap of 5 s, but not of 6 s" with scenarios {
  with_server(() => {
    crew = start_farm("ann")
    for (lost_rows, logged, missing) in [(4, "780", 12), (5, "580", 17)] {
      batch = crew.open_batch()
      file = lane(5.0, 20.0).lacking(lost_rows, from: 20).csv()
      crew.add_log(batch, "red", file, width_m: 10, delay_s: 12)
      expect of_logs(crew.manager, batch, "logged_kg") == logged
      expect crew.discarded_as(batch, :flow_missing).size == missing
    }
  })
}

test "rows that are over 15 m apart each break the track, even at 5 s apart" with scenarios {
  with_server(() => {
    crew = start_farm("ann")
    (step_m, logged_kg, area_m2, breaks) = each((14.5, 11_720, 17_400, 1), (16.0, 2360, 0, 121))
    sparse = Track {
      rows: List.filled_by(121, at => {
        Row { second: 5 * at, east: 5.0, north: step_m * F64(at), flow: 20.0 }
      }),
    }

    batch = crew.open_batch()
    path = "{batch}/logs?machine=red&width_m=10"
    expect crew.operator.post(path, sparse.csv(), :text).status() == 201
    preview = crew.manager.get("{batch}/preview")
    expect preview.int_at("logged_kg") == logged_kg
    expect preview.int_at("harvested_area_m2") == area_m2
    expect discarded_by(preview, :track_break) == breaks
  })
}

test "correcting a log's delay moves its grain along the pass" with scenarios {
  with_server(() => {
    crew = start_farm("ann")
    (batch, manager) = (crew.open_batch(), crew.manager)

    // The crop starts 20 m along, and doubles at 70 m.
    var red = Combine(4.0, 0.0)
    for (seconds, kg_per_m2) in [(10, 0.0), (25, 1.0), (25, 2.0), (10, 0.0)] {
      red.cut(seconds, kg_per_m2)
    }

    crew.add_log(batch, "red", red.csv(), width_m: 8, delay_s: 5)
    _ = weigh(manager, batch, "A1", 1200, 14)

    // A delay that's 5 s short puts it all 10 m too far north.
    expect crew.try_grid(batch, "row") == List.filled_by(10, at => at + 3)
    expect manager.get("{batch}/readings?from=36").int_at("items.0.flow_kg_s") == 16

    expect manager.patch(crew.log_at(batch, 0), `{"delay_s":10}`).int_at("width_m") == 8
    expect crew.try_grid(batch, "row") == List.filled_by(10, at => at + 2)
    expect crew.try_grid(batch, "kg") == List.filled(5, 80) + List.filled(5, 160)
    readings = manager.get("{batch}/readings?from=35")
    expect (readings.int_at("items.0.flow_kg_s"), readings.int_at("items.1.flow_kg_s")) == (16, 32)
  })
}

test "correcting a log's width changes its ground, its yield and its overlaps" with scenarios {
  with_server(() => {
    crew = start_farm("ann")
    (batch, manager) = (crew.open_batch(), crew.manager)
    crew.add_log(batch, "red", one_pass(5.0, 0, 1.0).csv(), width_m: 8, delay_s: 10)
    crew.add_log(batch, "green", one_pass(14.0, 600, 1.0).csv(), width_m: 8, delay_s: 10)
    _ = weigh(manager, batch, "A1", 1600, 14)
    red = crew.log_at(batch, 0)
    expect crew.try_grid(batch, "area_m2")[..2] == [80, 80]

    // Red's grain now grew on half the ground.
    expect manager.patch(red, `{"width_m":4}`).int_at("delay_s") == 10
    expect crew.try_grid(batch, "area_m2")[..2] == [40, 80]

    // The first 6 m of each pass are trimmed, and get the yield of the two together.
    expect crew.try_grid(batch, "kg") == [64, 96] + List.filled(18, 80)

    // Red has now cut 5 m of Green's 8 m.
    _ = manager.patch(red, `{"width_m":20}`)
    preview = manager.get("{batch}/preview")
    expect (preview.int_at("harvested_area_m2"), discarded_by(preview, :overlap)) == (2300, 60)
  })
}

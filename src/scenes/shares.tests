// Each log's logged grain, and its share of the weight.
import server/scenarios
import /src/harvest/drive { one_pass }
import /src/main { with_server }
import ./crew { Load, greens_load, of_logs, start_farm, upload, weigh }
import ./tracks { lane, parked_at }

test "each log lists the grain that it logged, counted and rounded as the preview's is"
    with scenarios {
  with_server(() => {
    crew = start_farm("ann")
    batch = crew.two_lanes([], [])
    for person in [crew.manager, crew.operator] {
      expect of_logs(person, batch, "logged_kg") == "1020, 1224"
    }

    // One has 25.5 kg. In the other, a reading spans three seconds, and the last has no flow.
    (half, gap) = (crew.open_batch(), crew.open_batch())
    crew.add_log(half, "red", lane(5.0, 0.5).csv(), width_m: 10, delay_s: 0)
    crew.add_log(gap, "red", parked_at(["00", "01", "04", "05"]), width_m: 8, delay_s: 1)
    for (alone, kg) in [(half, 26), (gap, 40)] {
      expect of_logs(crew.manager, alone, "logged_kg") == "{kg}"
      expect crew.manager.get("{alone}/preview").int_at("logged_kg") == kg
    }
  })
}

test "only the list of logs has their weights" with scenarios {
  with_server(() => {
    crew = start_farm("ann")
    (batch, manager) = (crew.open_batch(), crew.manager)
    uploaded = upload(manager, batch, "red", one_pass(4.0, 0, 1.0).csv(), width_m: 8, delay_s: 10)
    _ = weigh(manager, batch, "A1", 900, 14)
    log = crew.log_at(batch, 0)
    expect not uploaded.body.contains("_kg")
    expect manager.get("{batch}/logs").json_at("items.0")
      == uploaded.body.replace("}", `,"logged_kg":800,"net_kg":900}`)
    expect manager.patch(log, `{"delay_s":10}`).body == uploaded.body
    expect manager.post("{log}/restore", `{"readings":[]}`).body == uploaded.body
  })
}

test "the logs share the weight as it was weighed, whatever is filtered, restored or accepted"
    with scenarios {
  with_server(() => {
    crew = start_farm("ann")
    (batch, manager) = (crew.two_lanes([], []), crew.manager)
    expect crew.shares(batch) == "null, null"
    _ = manager.put("{batch}/tickets/A1", `{"net_kg":2040,"moisture_percent":22.6}`)
    expect crew.shares(batch) == "927, 1113"

    // The first of these discards every reading.
    for filters in [`{"min_flow_kg_s":30}`, `{"min_flow_kg_s":0.1,"pass_start_s":10}`] {
      expect manager.patch("{batch}/settings", "\{\"filters\":{filters}}").status() == 200
      expect crew.shares(batch) == "927, 1113"
    }

    crew.restore(batch, [1])
    expect crew.shares(batch) == "927, 1113"
    expect crew.accept(batch).status() == 200
    expect crew.shares(batch) == "927, 1113"
    expect of_logs(manager, batch, "logged_kg") == "1020, 1224"
  })
}

test "a log's share goes by its machine's factor" with scenarios {
  with_server(() => {
    crew = start_farm("ann")
    checked = crew.two_lanes([greens_load()], [1640])
    expect crew.shares(checked) == "1020, 1020"
    expect of_logs(crew.manager, checked, "logged_kg") == "1020, 1224"

    reds = Load { net_kg: 200, machine: "red", from: "10:00:10", to: "10:00:20" }
    expect crew.shares(crew.two_lanes([greens_load(), reds], [2400])) == "1500, 1500"
    expect crew.shares(crew.two_lanes([greens_load(), reds], [2401])) == "1501, 1500"

    three = crew.two_lanes([greens_load()], [2150])
    crew.add_log(three, "Red", lane(25.0, 10.0).a_minute_later().csv(), width_m: 10, delay_s: 0)
    expect crew.shares(three) == "1020, 1020, 510"
    expect crew.manager.delete(crew.log_at(three, 2)).status() == 204
    expect crew.shares(three) == "1530, 1020"
  })
}

test "the logs have no shares with a bad factor, an empty span or no grain" with scenarios {
  with_server(() => {
    crew = start_farm("ann")
    misspelled = Load { ..greens_load(), machine: "gren" }
    for batch in [crew.two_lanes([greens_load()], []), crew.two_lanes([misspelled], [1640])] {
      expect crew.shares(batch) == "null, null"
      expect of_logs(crew.manager, batch, "logged_kg") == "1020, 1224"
    }

    bare = crew.open_batch()
    _ = weigh(crew.manager, bare, "A1", 1000, 14)
    expect crew.shares(bare) == ""
    crew.add_log(bare, "red", lane(5.0, 0.0).csv(), width_m: 10, delay_s: 0)
    expect crew.shares(bare) == "null"

    // With no span, a factor of 10 is no fault.
    expect crew.shares(crew.two_lanes([], [22_440])) == "10200, 12240"
  })
}

test "a share follows a corrected delay, and a log with no grain gets none" with scenarios {
  with_server(() => {
    crew = start_farm("ann")
    batch = crew.two_lanes([], [1000])
    crew.add_log(batch, "blue", lane(25.0, 0.0).csv(), width_m: 10, delay_s: 0)
    expect crew.manager.patch(crew.log_at(batch, 1), `{"delay_s":10}`).status() == 200
    expect of_logs(crew.manager, batch, "logged_kg") == "1020, 984, 0"
    expect crew.shares(batch) == "509, 491, 0"
  })
}

test "kilograms left over go to the logs that lost the most, and then to the earlier"
    with scenarios {
  with_server(() => {
    crew = start_farm("ann")
    batch = crew.two_lanes([], [4])
    crew.add_log(batch, "blue", lane(25.0, 20.0).csv(), width_m: 10, delay_s: 0)
    expect crew.shares(batch) == "1, 2, 1"
    _ = weigh(crew.manager, batch, "A1", 5, 14)
    expect crew.shares(batch) == "2, 2, 1"
  })
}

test "a logger that writes every 5 s gets its share" with scenarios {
  with_server(() => {
    crew = start_farm("ann")
    (later_flow, logged, shares) =
      each((20.0, "11780, 11720", "12031, 11969"), (30.0, "11780, 14770", "10649, 13351"))
    batch = crew.open_batch()
    var sparse = lane(15.0, 20.0, rows: 601)
    sparse.rows.retain(row => row.second % 5 == 0)
    for edit row in sparse.rows {
      if row.second >= 300 { row.flow = later_flow }
    }

    crew.add_log(batch, "red", lane(5.0, 20.0, rows: 601).csv(), width_m: 10, delay_s: 12)
    crew.add_log(batch, "green", sparse.csv(), width_m: 10, delay_s: 12)
    _ = weigh(crew.manager, batch, "A1", 24_000, 14)
    expect of_logs(crew.manager, batch, "logged_kg") == logged
    expect crew.shares(batch) == shares
    expect crew.area_m2(batch) == 24_000
  })
}

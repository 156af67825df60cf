// These tests run the real server on a simulated network, disk and clock.
import tasks
import server/access_test { Customer }
import server/request_search
import server/scenarios { Reply, power_loss, start }
import ./harvest/drive { one_pass }
import ./scenes/crew {
  Crew, Load, approval, greens_load, hire, of_cells, of_logs, sign_up, start_farm, upload, weigh,
  weigh_alone,
}

pub fn with_server(scenario: fn()) { scenarios.run(main, scenario) }

test "accepting a batch gives a grid that adds up to the adjusted scale weight" with scenarios {
  with_server(() => {
    crew = start_farm("ann")
    (batch, manager) = (crew.harvest(), crew.manager)
    expect manager.get("{batch}/grid").text_at("error") == "not_accepted"
    expect crew.accept(batch).status() == 200
    power_loss()
    start([])

    grid = manager.get("{batch}/grid")
    expect (grid.int_at("total_kg"), of_cells(grid, "kg").sum()) == (1209, 1209)
    expect (grid.int_at("harvested_area_m2"), of_cells(grid, "area_m2").sum()) == (1700, 1700)
    expect (grid.int_at("total_cells"), grid.int_at("kg_per_ha")) == (22, 7112)

    // The first 10 m square has 80 m² of the good pass and 20 m² of the poor one, and is 90 kg by
    // the sensors. The next has 60 m² of the poor one. The sensors make it about 1,270 kg in
    // all, with the turn's ground, so the scale takes off 5%.
    page = manager.get("{batch}/grid?from=8&limit=2")
    expect ["row", "column", "area_m2", "kg"].map(name => page.int_at("cells.0.{name}"))
      == [4, 0, 100, 86]
    expect ["row", "column", "area_m2", "kg"].map(name => page.int_at("cells.1.{name}"))
      == [4, 1, 60, 28]
    expect (page.json_at("cells.1.latitude"), page.json_at("cells.1.longitude"))
      == ("52.0004044", "1.0002184")
  })
}

test "an operator isn't shown the shares" with scenarios {
  with_server(() => {
    crew = start_farm("ann")
    batch = crew.two_lanes([greens_load()], [1640])
    expect of_logs(crew.operator, batch, "logged_kg") == "1020, 1224"
    expect not crew.operator.get("{batch}/logs").body.contains("net_kg")
  })
}

test "a batch needs tickets and grain, and has to be as it was previewed" with scenarios {
  with_server(() => {
    crew = start_farm("ann")
    (batch, manager) = (crew.open_batch(), crew.manager)
    expect crew.accept(batch).text_at("error") == "no_tickets"
    _ = weigh(manager, batch, "A1", 1000, 14)
    previewed = approval(manager, batch)
    expect manager.post("{batch}/accept", previewed).text_at("error") == "no_grain"
    crew.add_log(batch, "red", one_pass(4.0, 0, 1.0).csv(), width_m: 8, delay_s: 10)
    expect manager.post("{batch}/accept", previewed).text_at("error") == "stale"
  })
}

test "an accepted batch can't change until it's reopened" with scenarios {
  with_server(() => {
    crew = start_farm("ann")
    (batch, manager) = (crew.harvest(), crew.manager)
    (log, previewed) = (crew.log_at(batch, 0), approval(manager, batch))
    _ = manager.post("{batch}/accept", previewed)
    refused = [
      manager.post("{batch}/accept", previewed),
      upload(crew.operator, batch, "blue", one_pass(20.0, 0, 1.0).csv(), width_m: 8, delay_s: 10),
      weigh(manager, batch, "A2", 100, 14),
      manager.patch("{batch}/settings", `{"cell_size_m":5}`),
      manager.post("{log}/restore", `{"readings":[50]}`),
      manager.post("{log}/unrestore", `{"readings":[50]}`),
      manager.patch(log, `{"width_m":4}`),
      manager.delete("{batch}/tickets/ann-1"),
      manager.delete(log),
      manager.delete(batch),
    ]

    expect refused.all(reply => reply.text_at("error") == "accepted")
    expect manager.post("{batch}/reopen", "").status() == 200
    expect manager.get("{batch}/grid").status() == 409
    expect manager.post("{batch}/accept", previewed).text_at("error") == "stale"

    _ = manager.post("{log}/restore", `{"readings":[108]}`)
    _ = weigh(manager, batch, "A2", 100, 14)
    _ = crew.accept(batch)
    grid = manager.get("{batch}/grid")
    expect (of_cells(grid, "kg").sum(), of_cells(grid, "area_m2").sum()) == (1309, 1716)
  })
}

test "of an upload and an acceptance at the same moment, just one succeeds" with scenarios {
  with_server(() => {
    crew = start_farm("ann")
    (batch, manager) = (crew.harvest(), crew.manager)
    (previewed, file) = (approval(manager, batch), one_pass(40.0, 0, 1.0).csv())
    statuses = simulate(only: [], () => tasks.map_index(3, at => {
      if at == 0 {
        return upload(crew.operator, batch, "blue", file, width_m: 8, delay_s: 10).status()
      }

      manager.post("{batch}/accept", previewed).status()
    }))

    expect statuses.count(status => status == 409) == 2
    grid = manager.get("{batch}/grid")
    if statuses[0] == 201 {
      expect grid.text_at("error") == "not_accepted"
    } else {
      expect statuses.has(200) and grid.int_at("harvested_area_m2") == 1700
    }
  })
}

// The revision is 2 once the batch has its ticket, and 3 once it has this log.
fn upload_and_accept(crew: Crew, batch: Str) -> (Reply, Reply) {
  operator = crew.operator.with_header("idempotency-key", "upload")
  manager = crew.manager.with_header("idempotency-key", "accept")
  uploaded = upload(operator, batch, "red", one_pass(4.0, 0, 1.0).csv(), width_m: 8, delay_s: 10)
  (uploaded, manager.post("{batch}/accept", `{"revision":3}`))
}

// This runs many times, with a crash, a power loss, a full disk or a failed sync at each step.
test "whatever fails, what was acknowledged is kept, and a retry does nothing twice"
    with scenarios {
  with_server(() => {
    crew = start_farm("ann")
    (batch, manager) = (crew.open_batch(), crew.manager)
    _ = weigh(manager, batch, "A1", 1000, 14)
    (uploaded, accepted) = simulate(() => upload_and_accept(crew, batch))
    if uploaded.end is :status(201) {
      expect manager.get("{batch}/preview").int_at("readings") == 61
    }

    if accepted.end is :status(200) { expect manager.get("{batch}/grid").status() == 200 }

    (log, retried) = upload_and_accept(crew, batch)
    expect (log.status(), retried.status()) == (201, 200)
    grid = manager.get("{batch}/grid")
    expect (of_cells(grid, "kg").sum(), of_cells(grid, "area_m2").sum()) == (1000, 800)
  })
}

// Returns the status and the body of each reply, as the operator reads all that they can, tries to
// change the tickets, and supplies a log and takes it back. If the batch is accepted, they try that
// with a log that they supplied before.
fn Crew.seen_by_operator(self, batch: Str) -> List<Text> {
  of_farm = ["people", "fields", "batches"].map(name => "{@farm}/{name}")
  of_batch = ["logs", "tickets", "preview", "readings", "grid"].map(name => "{batch}/{name}")
  var replies = (of_farm + of_batch).map(path => @operator.get(path))
  replies.extend([@operator.get("/farms"), @operator.get(batch)])
  for number in ["ann-1", "A2"] {
    replies.push(weigh(@operator, batch, number, 900, 18))
    replies.push(weigh_alone(@operator, batch, number, Load { ..@reds_load(), from: "17:10:00" }))
    replies.push(@operator.delete("{batch}/tickets/{number}"))
  }

  replies.push(@operator.post("{batch}/accept", `{"revision":4}`))
  replies.push(@operator.post("{batch}/reopen", ""))
  uploaded = upload(@operator, batch, "blue", one_pass(40.0, 0, 1.0).csv(), width_m: 8, delay_s: 10)
  is_accepted = @operator.get(batch).json_at("is_accepted") == "true"
  log = if is_accepted {
    @operator.get("{batch}/logs").text_at("items.0.id")
  } else {
    uploaded.text_at("id")
  }

  replies.extend([uploaded, @operator.delete("{batch}/logs/{log}")])
  replies.map(reply => "{reply.status()} {reply.body.replace(log, "LOG")}")
}

test "an operator can't tell that a ticket was entered, corrected or removed" with scenarios {
  with_server(() => {
    crew = start_farm("ann")
    (batch, manager) = (crew.harvest(), crew.manager)
    before = crew.seen_by_operator(batch)
    for (kg, moisture) in [(900, 18), (25_000, 12)] {
      expect weigh(manager, batch, "A2", kg, moisture).status() == 200
      expect crew.seen_by_operator(batch) == before
    }

    for number in ["A2", "ann-1"] {
      expect manager.delete("{batch}/tickets/{number}").status() == 204
      expect crew.seen_by_operator(batch) == before
    }

    // A manager still sees the revision, which has counted all of those changes.
    expect manager.get(batch).int_at("revision") == 18
    expect manager.get("{crew.farm}/batches").int_at("items.0.revision") == 18
  })
}

test "an operator can't tell what the spans are, or whether they're sound" with scenarios {
  with_server(() => {
    crew = start_farm("ann")
    batch = crew.harvest()
    before = crew.seen_by_operator(batch)

    // Red's factor is sound and then bad. Blue's span is empty until the operator uploads its log.
    reds = crew.reds_load()
    for load in [reds, Load { ..reds, net_kg: 9000 }, Load { ..reds, machine: "BLUE" }] {
      crew.enter(batch, "A2", load)
      expect crew.seen_by_operator(batch) == before
    }
  })
}

test "an operator can't tell what tickets a batch was accepted with" with scenarios {
  with_server(() => {
    crew = start_farm("ann")
    (batch, manager) = (crew.harvest(), crew.manager)
    expect crew.accept(batch).status() == 200
    before = crew.seen_by_operator(batch)
    var totals: List<Int> = [manager.get("{batch}/grid").int_at("total_kg")]

    // A weight and a moisture change, a load is added and given a span, and the first is removed.
    for step in 0..5 {
      expect manager.post("{batch}/reopen", "").status() == 200
      _ = match step {
        0 => weigh(manager, batch, "ann-1", 100, 20)
        1 => weigh(manager, batch, "ann-1", 100, 12)
        2 => weigh(manager, batch, "A2", 25_000, 14)
        3 => weigh_alone(manager, batch, "A2", crew.reds_load())
        else => manager.delete("{batch}/tickets/ann-1")
      }

      expect crew.accept(batch).status() == 200
      expect crew.seen_by_operator(batch) == before
      totals.push(manager.get("{batch}/grid").int_at("total_kg"))
    }

    // The manager saw each of those changes.
    expect Set.of(totals).size == 6
  })
}

// Makes one farm for the next two tests, which find each route by themselves. If they can't make a
// request work, send that route one here.
fn set_up_customer(name: Str) -> Customer {
  crew = start_farm(name)
  Crew { manager, operator, farm } = crew
  spare = sign_up("{name}-spare")
  hire(manager, farm, spare, "manager")
  spare_path = "{farm}/people/{manager.get("{farm}/people").text_at("items.2.id")}"
  batch = crew.harvest()
  _ = weigh_alone(manager, batch, "{name}-1", crew.reds_load())

  // A log that's gone again can be uploaded once more.
  blue =
    upload(operator, batch, "{name}-blue", one_pass(40.0, 0, 1.0).csv(), width_m: 8, delay_s: 10)
  _ = operator.delete("{batch}/logs/{blue.text_at("id")}")

  log = crew.log_at(batch, 0)
  for action in ["restore", "unrestore"] { _ = manager.post("{log}/{action}", `{"readings":[50]}`) }
  _ = manager.get("{batch}/readings?log={log.cut_last('/').1 else ""}")
  _ = crew.accept(batch)
  _ = manager.get("{batch}/grid")
  _ = manager.post("{batch}/reopen", "")
  Customer {
    people: [manager, spare, operator],
    leavers: [(spare, manager.new_request("DELETE", spare_path, ""))],
    refused: [
      (operator, "POST /farms/:farm/invitations"),
      (operator, "POST DELETE /farms/:farm/fields/*"),
      (
        operator,
        "POST PUT PATCH DELETE /farms/:farm/batches/* except /farms/:farm/batches/:batch/logs/*",
      ),
      (operator, "GET /farms/:farm/batches/:batch/tickets"),
      (operator, "GET /farms/:farm/batches/:batch/preview"),
      (operator, "GET /farms/:farm/batches/:batch/readings"),
      (operator, "GET /farms/:farm/batches/:batch/grid"),
      (operator, "POST PATCH /farms/:farm/batches/:batch/logs/:log/*"),
    ],
  }
}

test "each route keeps farms apart" with scenarios {
  set_time_limit(10m)

  // An invitation is meant to work for whoever has its code.
  access_test.run(with_server, set_up_customer, [:shared_input("POST /farms/:farm/people", "code")])
}

test "no sequence of requests breaks a rule" (seed: request_search.Seed) with scenarios {
  set_time_limit(10m)
  request_search.run(with_server, seed, set_up_customer)
}

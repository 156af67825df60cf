// Accepting a batch, its grid, and reopening it.
import tasks
import server/scenarios { Reply, power_loss, start }
import /src/harvest/drive { one_pass }
import /src/main { with_server }
import ./crew { Crew, approval, of_cells, start_farm, upload, weigh }
import ./tracks { lane }

test "accepting a batch gives a grid that adds up to the adjusted scale weight" with scenarios {
  with_server(() => {
    crew = start_farm("ann")
    (batch, manager) = (crew.harvest(), crew.manager)
    expect manager.get("{batch}/grid").text_at("error") == "not_accepted"
    expect crew.accept(batch).status() == 200
    power_loss()
    start([])

    grid = manager.get("{batch}/grid")
    expect (grid.int_at("total_kg"), of_cells(grid, "kg").sum()) == (1209, 1209)
    expect (grid.int_at("harvested_area_m2"), of_cells(grid, "area_m2").sum()) == (1700, 1700)
    expect (grid.int_at("total_cells"), grid.int_at("kg_per_ha")) == (22, 7112)

    // The first 10 m square has 80 m² of the good pass and 20 m² of the poor one, and is 90 kg by
    // the sensors. The next has 60 m² of the poor one. The sensors make it about 1,270 kg in
    // all, with the turn's ground, so the scale takes off 5%.
    page = manager.get("{batch}/grid?from=8&limit=2")
    expect ["row", "column", "area_m2", "kg"].map(name => page.int_at("cells.0.{name}"))
      == [4, 0, 100, 86]
    expect ["row", "column", "area_m2", "kg"].map(name => page.int_at("cells.1.{name}"))
      == [4, 1, 60, 28]
    expect (page.json_at("cells.1.latitude"), page.json_at("cells.1.longitude"))
      == ("52.0004044", "1.0002184")
  })
}

test "a grid goes by the batch's latest settings, and a share doesn't" with scenarios {
  with_server(() => {
    crew = start_farm("ann")
    (batch, manager) = (crew.open_batch(), crew.manager)
    crew.add_log(batch, "red", lane(5.0, 20.0).csv(), width_m: 10, delay_s: 0)
    _ = weigh(manager, batch, "A1", 1000, 20)
    expect manager.get("{batch}/preview").int_at("standard_kg") == 930
    _ = manager.patch("{batch}/settings", `{"standard_moisture_percent":15.5,"cell_size_m":20}`)
    expect crew.accept(batch).status() == 200

    grid = manager.get("{batch}/grid")
    expect grid.json_at("standard_moisture_percent").to_float() == 15.5
    expect ["cell_size_m", "total_kg", "kg_per_ha"].map(name => grid.int_at(name))
      == [20, 947, 9470]
    expect of_cells(grid, "area_m2") == List.filled(5, 200)
    expect of_cells(grid, "kg").all(kg => kg is 189 | 190)
    expect crew.shares(batch) == "1000"
  })
}

test "a batch needs tickets and grain, and has to be as it was previewed" with scenarios {
  with_server(() => {
    crew = start_farm("ann")
    (batch, manager) = (crew.open_batch(), crew.manager)
    expect crew.accept(batch).text_at("error") == "no_tickets"
    _ = weigh(manager, batch, "A1", 1000, 14)
    previewed = approval(manager, batch)
    expect manager.post("{batch}/accept", previewed).text_at("error") == "no_grain"
    crew.add_log(batch, "red", one_pass(4.0, 0, 1.0).csv(), width_m: 8, delay_s: 10)
    expect manager.post("{batch}/accept", previewed).text_at("error") == "stale"
  })
}

test "an accepted batch can't change until it's reopened" with scenarios {
  with_server(() => {
    crew = start_farm("ann")
    (batch, manager) = (crew.harvest(), crew.manager)
    (log, previewed) = (crew.log_at(batch, 0), approval(manager, batch))
    _ = manager.post("{batch}/accept", previewed)
    refused = [
      manager.post("{batch}/accept", previewed),
      upload(crew.operator, batch, "blue", one_pass(20.0, 0, 1.0).csv(), width_m: 8, delay_s: 10),
      weigh(manager, batch, "A2", 100, 14),
      manager.patch("{batch}/settings", `{"cell_size_m":5}`),
      manager.post("{log}/restore", `{"readings":[50]}`),
      manager.post("{log}/unrestore", `{"readings":[50]}`),
      manager.patch(log, `{"width_m":4}`),
      manager.delete("{batch}/tickets/ann-1"),
      manager.delete(log),
      manager.delete(batch),
    ]

    expect refused.all(reply => reply.text_at("error") == "accepted")
    expect manager.post("{batch}/reopen", "").status() == 200
    expect manager.get("{batch}/grid").status() == 409
    expect manager.post("{batch}/accept", previewed).text_at("error") == "stale"

    _ = manager.post("{log}/restore", `{"readings":[108]}`)
    _ = weigh(manager, batch, "A2", 100, 14)
    _ = crew.accept(batch)
    grid = manager.get("{batch}/grid")
    expect (of_cells(grid, "kg").sum(), of_cells(grid, "area_m2").sum()) == (1309, 1716)
  })
}

test "of an upload and an acceptance at the same moment, just one succeeds" with scenarios {
  with_server(() => {
    crew = start_farm("ann")
    (batch, manager) = (crew.harvest(), crew.manager)
    (previewed, file) = (approval(manager, batch), one_pass(40.0, 0, 1.0).csv())
    statuses = simulate(only: [], () => tasks.map_index(3, at => {
      if at == 0 {
        return upload(crew.operator, batch, "blue", file, width_m: 8, delay_s: 10).status()
      }

      manager.post("{batch}/accept", previewed).status()
    }))

    expect statuses.count(status => status == 409) == 2
    grid = manager.get("{batch}/grid")
    if statuses[0] == 201 {
      expect grid.text_at("error") == "not_accepted"
    } else {
      expect statuses.has(200) and grid.int_at("harvested_area_m2") == 1700
    }
  })
}

// The revision is 2 once the batch has its ticket, and 3 once it has this log.
fn upload_and_accept(crew: Crew, batch: Str) -> (Reply, Reply) {
  operator = crew.operator.with_header("idempotency-key", "upload")
  manager = crew.manager.with_header("idempotency-key", "accept")
  uploaded = upload(operator, batch, "red", one_pass(4.0, 0, 1.0).csv(), width_m: 8, delay_s: 10)
  (uploaded, manager.post("{batch}/accept", `{"revision":3}`))
}

// This runs many times, with a crash, a power loss, a full disk or a failed sync at each step.
test "whatever fails, what was acknowledged is kept, and a retry does nothing twice"
    with scenarios {
  with_server(() => {
    crew = start_farm("ann")
    (batch, manager) = (crew.open_batch(), crew.manager)
    _ = weigh(manager, batch, "A1", 1000, 14)
    (uploaded, accepted) = simulate(() => upload_and_accept(crew, batch))
    if uploaded.end is :status(201) {
      expect manager.get("{batch}/preview").int_at("readings") == 61
    }

    if accepted.end is :status(200) { expect manager.get("{batch}/grid").status() == 200 }

    (log, retried) = upload_and_accept(crew, batch)
    expect (log.status(), retried.status()) == (201, 200)
    grid = manager.get("{batch}/grid")
    expect (of_cells(grid, "kg").sum(), of_cells(grid, "area_m2").sum()) == (1000, 800)
  })
}

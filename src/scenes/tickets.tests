// Entering the scale's tickets and their spans. What a span does is in factors.tests.
import tasks
import server/scenarios { Reply, kill, start }
import /src/main { with_server }
import ./crew { Load, greens_load, start_farm, weigh, weigh_alone }

test "a ticket that's entered twice counts once" with scenarios {
  with_server(() => {
    crew = start_farm("ann")
    (batch, manager) = (crew.open_batch(), crew.manager)
    for (number, kg) in [("A1", 900), ("A1", 860), ("A2", 100), ("A3", 5)] {
      expect weigh(manager, batch, number, kg, 20).status() == 200
    }

    expect manager.delete("{batch}/tickets/A3").status() == 204
    expect manager.delete("{batch}/tickets/A3").status() == 404
    expect weigh(manager, batch, "A4", 0, 20).status() == 400
    expect weigh(manager, batch, "A4", 100, 61).status() == 400
    expect weigh(crew.operator, batch, "A4", 100, 20).status() == 403
    listed = manager.get("{batch}/tickets")
    expect (listed.int_at("net_kg"), listed.int_at("standard_kg")) == (960, 893)
  })
}

test "a ticket that's retyped with other capitals or spaces is refused" with scenarios {
  with_server(() => {
    crew = start_farm("ann")
    (batch, manager) = (crew.open_batch(), crew.manager)
    expect weigh(manager, batch, "A1", 800, 14).status() == 200
    for retyped in ["a1", "A1%20"] {
      refused = weigh(manager, batch, retyped, 800, 14)
      expect refused.status() == 409 and refused.text_at("error") == "ticket_exists"
      expect refused.text_at("message").contains(`"A1"`)
    }

    expect manager.get(batch).int_at("revision") == 2
    expect weigh(manager, batch, "A1", 900, 14).status() == 200
    expect weigh(manager, batch, "A%201", 100, 14).status() == 200
    expect manager.get("{batch}/tickets").int_at("net_kg") == 1000
    expect manager.delete("{batch}/tickets/A1").status() == 204
    expect weigh(manager, batch, "a1", 800, 14).status() == 200
  })
}

test "of three spellings of one ticket at the same moment, one is kept" with scenarios {
  with_server(() => {
    crew = start_farm("ann")
    (batch, numbers) = (crew.open_batch(), ["A1", "a1", "A1%20"])
    statuses = simulate(only: [], () => tasks.map_index(3, at => {
      weigh(crew.manager, batch, numbers[at], 800, 14).status()
    }))

    expect statuses.sorted() == [200, 409, 409]
    expect crew.manager.get("{batch}/tickets").int_at("net_kg") == 800
  })
}

fn span_at(reply: Reply, prefix: Str) -> List<Text> {
  ["machine", "from", "to"].map(name => reply.json_at("{prefix}{name}"))
}

test "a ticket keeps its span until it's replaced" with scenarios {
  with_server(() => {
    crew = start_farm("ann")
    (batch, manager) = (crew.open_batch(), crew.manager)
    span: List<Text> = [`"green"`, `"2026-08-01T10:00:10.000Z"`, `"2026-08-01T10:00:30.000Z"`]
    expect span_at(weigh_alone(manager, batch, "A1", greens_load()), "") == span
    kill()
    start([])
    listed = manager.get("{batch}/tickets")
    expect span_at(listed, "items.0.") == span and listed.int_at("net_kg") == 400

    no_span: List<Text> = ["null", "null", "null"]
    expect span_at(weigh(manager, batch, "A1", 400, 14), "") == no_span
    expect span_at(manager.get("{batch}/tickets"), "items.0.") == no_span
    nulls = `{"net_kg":400,"moisture_percent":14,"machine":null,"from":null,"to":null}`
    expect span_at(manager.put("{batch}/tickets/A2", nulls), "") == no_span
  })
}

test "a span needs a machine and two times, in order" with scenarios {
  with_server(() => {
    crew = start_farm("ann")
    (batch, manager) = (crew.open_batch(), crew.manager)
    (green, early, late) = (`"machine":"green"`, `"2026-08-01T10:00:10Z"`, `"2026-08-01T10:00:30Z"`)
    faulty = [
      green,
      "\"from\":{early}",
      "\"to\":{late}",
      "{green},\"from\":{early}",
      "{green},\"from\":null,\"to\":{late}",
      "\"from\":{early},\"to\":{late}",
      "\"machine\":\"\",\"from\":{early},\"to\":{late}",
      "{green},\"from\":{early},\"to\":{early}",
      "{green},\"from\":{late},\"to\":{early}",
      "{green},\"from\":{early},\"to\":\"2026-08-01T11:00:00+01:00\"",
      "{green},\"from\":{early},\"to\":\"2026-08-01T11:00:00\"",
    ]

    for fields in faulty {
      body = "\{\"net_kg\":400,\"moisture_percent\":14,{fields}}"
      expect manager.put("{batch}/tickets/A1", body).status() == 400
    }

    expect manager.get(batch).int_at("revision") == 1
  })
}

test "one machine's spans can't overlap" with scenarios {
  with_server(() => {
    crew = start_farm("ann")
    (batch, manager) = (crew.open_batch(), crew.manager)
    _ = weigh_alone(manager, batch, "A1", greens_load())
    later = Load { net_kg: 200, machine: "Green", from: "10:00:29", to: "10:00:40" }
    refused = weigh_alone(manager, batch, "A2", later)
    expect refused.status() == 409 and refused.text_at("error") == "span_overlaps"
    expect refused.text_at("message").contains(`"A1"`)
    expect manager.get(batch).int_at("revision") == 2
    expect weigh_alone(manager, batch, "A2", Load { ..later, machine: "red" }).status() == 200

    moved = Load { ..greens_load(), from: "10:00:15", to: "10:00:35" }
    expect weigh_alone(manager, batch, "A1", moved).status() == 200

    // Once another ticket shares its span, it can't be moved to overlap that one.
    expect weigh_alone(manager, batch, "A3", moved).status() == 200
    expect weigh_alone(manager, batch, "A1", greens_load()).text_at("message").contains(`"A3"`)
    next = Load { ..later, from: "10:00:35" }
    expect weigh_alone(manager, batch, "A1", next).status() == 200
  })
}

test "of three overlapping spans at the same moment, one is kept" with scenarios {
  with_server(() => {
    crew = start_farm("ann")
    batch = crew.open_batch()
    statuses = simulate(only: [], () => tasks.map_index(3, at => {
      weigh_alone(crew.manager, batch, "A{at}", Load { ..greens_load(), from: "10:00:1{at}" })
        .status()
    }))

    expect statuses.sorted() == [200, 409, 409]
    expect crew.manager.get("{batch}/tickets").int_at("net_kg") == 400
  })
}

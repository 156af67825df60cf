// An operator can't learn what the tickets say. src/privacy.stet proves that of three routes.
import server/scenarios
import /src/harvest/drive { one_pass }
import /src/main { with_server }
import ./crew { Crew, Load, greens_load, of_logs, start_farm, upload, weigh, weigh_alone }

test "an operator isn't shown the shares" with scenarios {
  with_server(() => {
    crew = start_farm("ann")
    batch = crew.two_lanes([greens_load()], [1640])
    expect of_logs(crew.operator, batch, "logged_kg") == "1020, 1224"
    expect not crew.operator.get("{batch}/logs").body.contains("net_kg")
  })
}

// Returns the status and the body of each reply, as the operator reads all that they can, tries to
// change the tickets, and supplies a log and takes it back. If the batch is accepted, they try that
// with a log that they supplied before.
fn Crew.seen_by_operator(self, batch: Str) -> List<Text> {
  of_farm = ["people", "fields", "batches"].map(name => "{@farm}/{name}")
  of_batch = ["logs", "tickets", "preview", "readings", "grid"].map(name => "{batch}/{name}")
  var replies = (of_farm + of_batch).map(path => @operator.get(path))
  replies.extend([@operator.get("/farms"), @operator.get(batch)])
  for number in ["ann-1", "A2"] {
    replies.push(weigh(@operator, batch, number, 900, 18))
    replies.push(weigh_alone(@operator, batch, number, Load { ..@reds_load(), from: "17:10:00" }))
    replies.push(@operator.delete("{batch}/tickets/{number}"))
  }

  replies.push(@operator.post("{batch}/accept", `{"revision":4}`))
  replies.push(@operator.post("{batch}/reopen", ""))
  uploaded = upload(@operator, batch, "blue", one_pass(40.0, 0, 1.0).csv(), width_m: 8, delay_s: 10)
  is_accepted = @operator.get(batch).json_at("is_accepted") == "true"
  log = if is_accepted {
    @operator.get("{batch}/logs").text_at("items.0.id")
  } else {
    uploaded.text_at("id")
  }

  replies.extend([uploaded, @operator.delete("{batch}/logs/{log}")])
  replies.map(reply => "{reply.status()} {reply.body.replace(log, "LOG")}")
}

test "an operator can't tell that a ticket was entered, corrected or removed" with scenarios {
  with_server(() => {
    crew = start_farm("ann")
    (batch, manager) = (crew.harvest(), crew.manager)
    before = crew.seen_by_operator(batch)
    for (kg, moisture) in [(900, 18), (25_000, 12)] {
      expect weigh(manager, batch, "A2", kg, moisture).status() == 200
      expect crew.seen_by_operator(batch) == before
    }

    for number in ["A2", "ann-1"] {
      expect manager.delete("{batch}/tickets/{number}").status() == 204
      expect crew.seen_by_operator(batch) == before
    }

    // A manager still sees the revision, which has counted all of those changes.
    expect manager.get(batch).int_at("revision") == 18
    expect manager.get("{crew.farm}/batches").int_at("items.0.revision") == 18
  })
}

test "an operator can't tell what the spans are, or whether they're sound" with scenarios {
  with_server(() => {
    crew = start_farm("ann")
    batch = crew.harvest()
    before = crew.seen_by_operator(batch)

    // Red's factor is sound and then bad. Blue's span is empty until the operator uploads its log.
    reds = crew.reds_load()
    for load in [reds, Load { ..reds, net_kg: 9000 }, Load { ..reds, machine: "BLUE" }] {
      crew.enter(batch, "A2", load)
      expect crew.seen_by_operator(batch) == before
    }
  })
}

test "an operator can't tell what tickets a batch was accepted with" with scenarios {
  with_server(() => {
    crew = start_farm("ann")
    (batch, manager) = (crew.harvest(), crew.manager)
    expect crew.accept(batch).status() == 200
    before = crew.seen_by_operator(batch)
    var totals: List<Int> = [manager.get("{batch}/grid").int_at("total_kg")]

    // A weight and a moisture change, a load is added and given a span, and the first is removed.
    for step in 0..5 {
      expect manager.post("{batch}/reopen", "").status() == 200
      _ = match step {
        0 => weigh(manager, batch, "ann-1", 100, 20)
        1 => weigh(manager, batch, "ann-1", 100, 12)
        2 => weigh(manager, batch, "A2", 25_000, 14)
        3 => weigh_alone(manager, batch, "A2", crew.reds_load())
        else => manager.delete("{batch}/tickets/ann-1")
      }

      expect crew.accept(batch).status() == 200
      expect crew.seen_by_operator(batch) == before
      totals.push(manager.get("{batch}/grid").int_at("total_kg"))
    }

    // The manager saw each of those changes.
    expect Set.of(totals).size == 6
  })
}

// The tests that go through every route. Those of each subject are in scenes/.
import server/access_test { Customer }
import server/request_search
import server/scenarios
import ./harvest/drive { one_pass }
import ./scenes/crew { Crew, hire, sign_up, start_farm, upload, weigh_alone }

// Runs the real server on a simulated network, disk and clock.
pub fn with_server(scenario: fn()) { scenarios.run(main, scenario) }

// Makes one farm for the next two tests, which find each route by themselves. If they can't make a
// request work, send that route one here.
fn set_up_customer(name: Str) -> Customer {
  crew = start_farm(name)
  Crew { manager, operator, farm } = crew
  spare = sign_up("{name}-spare")
  hire(manager, farm, spare, "manager")
  spare_path = "{farm}/people/{manager.get("{farm}/people").text_at("items.2.id")}"
  batch = crew.harvest()
  _ = weigh_alone(manager, batch, "{name}-1", crew.reds_load())

  // A log that's gone again can be uploaded once more.
  blue =
    upload(operator, batch, "{name}-blue", one_pass(40.0, 0, 1.0).csv(), width_m: 8, delay_s: 10)
  _ = operator.delete("{batch}/logs/{blue.text_at("id")}")

  log = crew.log_at(batch, 0)
  for action in ["restore", "unrestore"] { _ = manager.post("{log}/{action}", `{"readings":[50]}`) }
  _ = manager.get("{batch}/readings?log={log.cut_last('/').1 else ""}")
  _ = crew.accept(batch)
  _ = manager.get("{batch}/grid")
  _ = manager.post("{batch}/reopen", "")
  Customer {
    people: [manager, spare, operator],
    leavers: [(spare, manager.new_request("DELETE", spare_path, ""))],
    refused: [
      (operator, "POST /farms/:farm/invitations"),
      (operator, "POST DELETE /farms/:farm/fields/*"),
      (
        operator,
        "POST PUT PATCH DELETE /farms/:farm/batches/* except /farms/:farm/batches/:batch/logs/*",
      ),
      (operator, "GET /farms/:farm/batches/:batch/tickets"),
      (operator, "GET /farms/:farm/batches/:batch/preview"),
      (operator, "GET /farms/:farm/batches/:batch/readings"),
      (operator, "GET /farms/:farm/batches/:batch/grid"),
      (operator, "POST PATCH /farms/:farm/batches/:batch/logs/:log/*"),
    ],
  }
}

test "each route keeps farms apart" with scenarios {
  set_time_limit(10m)

  // An invitation is meant to work for whoever has its code.
  access_test.run(with_server, set_up_customer, [:shared_input("POST /farms/:farm/people", "code")])
}

test "no sequence of requests breaks a rule" (seed: request_search.Seed) with scenarios {
  set_time_limit(10m)
  request_search.run(with_server, seed, set_up_customer)
}

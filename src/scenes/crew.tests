// A farm's manager and operator, and the calls that the tests in this folder share.
import json
import server/scenarios { Reply, TestClient, anonymous, as_user }
import /src/harvest/cleaning
import /src/harvest/drive { Combine, one_pass }
import ./tracks { Track, lane }

// People, farms and batches.

pub fn sign_up(name: Str) -> TestClient {
  as_user(name).with_login(anonymous().post("/join", "name={name}&password={name}+password", :form))
}

// `farm` is the farm's path.
pub data Crew { manager: TestClient, operator: TestClient, farm: Text }

// Returns the body with which someone accepts the invitation.
pub fn invite(manager: TestClient, farm: Str, role: Str) -> Text {
  manager.post("{farm}/invitations", json.object().put("role", role).finish()).body
}

pub fn hire(manager: TestClient, farm: Str, person: TestClient, role: Str) {
  expect person.post("{farm}/people", invite(manager, farm, role)).text_at("role") == role
}

pub fn start_farm(name: Str) -> Crew {
  (manager, operator) = (sign_up(name), sign_up("{name}-driver"))
  created = manager.post("/farms", json.object().put("name", "{name} farm").finish())
  farm = "/farms/{created.text_at("id")}"
  hire(manager, farm, operator, "operator")
  Crew { manager, operator, farm }
}

// Returns the field's id. It lies where the simulated combine drives.
pub fn Crew.add_field(self) -> Text {
  body = json.object().put("name", "{@manager.name} field").put("latitude", 52).put("longitude", 1)
  @manager.post("{@farm}/fields", body.finish()).text_at("id")
}

pub fn batch_body(field: Str, season: Str) -> Text {
  settings = json.object().put("standard_moisture_percent", 14)
  json.object().put("field", field).put("season", season).object("settings", settings).finish()
}

// Returns the path of a new batch, in a new field.
pub fn Crew.open_batch(self) -> Text {
  created = @manager.post("{@farm}/batches", batch_body(@add_field(), "2026"))
  "{@farm}/batches/{created.text_at("id")}"
}

// Logs and their readings.

pub fn upload(
  client: TestClient,
  batch: Str,
  machine: Str,
  file: Str,
  width_m: F64,
  delay_s: Int,
) -> Reply {
  query = "machine={machine.percent_encode()}&width_m={width_m}&delay_s={delay_s}"
  client.post("{batch}/logs?{query}", file, :text)
}

// The operator uploads a log, which has to be taken.
pub fn Crew.add_log(self, batch: Str, machine: Str, file: Str, width_m: F64, delay_s: Int) {
  expect upload(@operator, batch, machine, file, width_m, delay_s).status() == 201
}

// The path of the log at that place in the list.
pub fn Crew.log_at(self, batch: Str, at: Int) -> Text {
  "{batch}/logs/{@manager.get("{batch}/logs").text_at("items.{at}.id")}"
}

// That figure of each of the batch's logs, as in "1020, 1224".
pub fn of_logs(client: TestClient, batch: Str, name: Str) -> Text {
  logs = client.get("{batch}/logs")
  expect logs.status() == 200
  List.filled_by(logs.int_at("items.size"), at => logs.json_at("items.{at}.{name}")).join(", ")
}

pub fn Crew.shares(self, batch: Str) -> Text { of_logs(@manager, batch, "net_kg") }

pub fn Crew.restore(self, batch: Str, numbers: [Int]) {
  body = json.object().put("readings", numbers).finish()
  expect @manager.post("{@log_at(batch, 0)}/restore", body).status() == 200
}

pub fn discarded_by(preview: Reply, reason: cleaning.Reason) -> Int {
  expect preview.text_at("filters.{Int(reason)}.reason") == reason.name
  preview.int_at("filters.{Int(reason)}.discarded")
}

// The numbers of the readings that are discarded for that reason.
pub fn Crew.discarded_as(self, batch: Str, reason: cleaning.Reason) -> List<Int> {
  found = @manager.get("{batch}/readings?status=discarded&reason={reason.name}")
  List.filled_by(found.int_at("total"), at => found.int_at("items.{at}.number"))
}

pub fn from_to(first: Int, last: Int) -> List<Int> {
  List.filled_by(last - first + 1, at => first + at)
}

// Tickets.

pub fn weigh(client: TestClient, batch: Str, number: Str, net_kg: Int, moisture: Int) -> Reply {
  body = json.object().put("net_kg", net_kg).put("moisture_percent", moisture)
  client.put("{batch}/tickets/{number}", body.finish())
}

// A load that one machine cut alone. The times are in UTC.
pub data Load {
  net_kg: Int,
  machine: Text,
  from: Text,
  to: Text,
  moisture: F64 = 14.0,
  day: Text = "2026-08-01",
}

pub fn weigh_alone(client: TestClient, batch: Str, number: Str, load: Load) -> Reply {
  weight = json.object().put("net_kg", load.net_kg).put("moisture_percent", load.moisture)
  body = weight
    .put("machine", load.machine)
    .put("from", "{load.day}T{load.from}Z")
    .put("to", "{load.day}T{load.to}Z")
  client.put("{batch}/tickets/{number}", body.finish())
}

pub fn Crew.enter(self, batch: Str, number: Str, load: Load) {
  expect weigh_alone(@manager, batch, number, load).status() == 200
}

// Accepting, and the grid.

// Returns the body that accepts the batch as it is now.
pub fn approval(manager: TestClient, batch: Str) -> Text {
  json.object().put("revision", manager.get("{batch}/preview").int_at("revision")).finish()
}

// The manager previews the batch, and tries to accept it.
pub fn Crew.accept(self, batch: Str) -> Reply {
  @manager.post("{batch}/accept", approval(@manager, batch))
}

// That figure of each cell in a page of the grid.
pub fn of_cells(grid: Reply, name: Str) -> List<Int> {
  List.filled_by(grid.int_at("cells.size"), at => grid.int_at("cells.{at}.{name}"))
}

// Accepts the batch, and returns that figure of each cell. Then reopens it.
pub fn Crew.try_grid(self, batch: Str, name: Str) -> List<Int> {
  expect @accept(batch).status() == 200
  grid = @manager.get("{batch}/grid")
  expect @manager.post("{batch}/reopen", "").status() == 200
  of_cells(grid, name)
}

// The batch's harvested area, on which its preview and its grid have to agree.
pub fn Crew.area_m2(self, batch: Str) -> Int {
  previewed = @manager.get("{batch}/preview").int_at("harvested_area_m2")
  expect @try_grid(batch, "area_m2").sum() == previewed
  previewed
}

// Two batches that many tests start from.

// Red cuts up the field and back, and Green later drives up Red's first pass. That's 1,600 m², and
// 100 m² for the turn's half circle, where enough grain trickles in to count. Returns the batch's
// path.
pub fn Crew.harvest(self) -> Text {
  batch = @open_batch()
  var red = one_pass(4.0, 0, 1.0)
  red.turn(1.0)
  red.cut(50, 0.5)
  red.cut(5, 0.0)
  @add_log(batch, "{@manager.name}-red", red.csv(), width_m: 8, delay_s: 10)
  var green = Combine(4.0, 0.0)
  green.start_second = 600
  green.cut(20, 0.0)
  @add_log(batch, "{@manager.name}-green", green.csv(), width_m: 8, delay_s: 10)
  expect weigh(@manager, batch, "{@manager.name}-1", 1300, 20).status() == 200
  batch
}

// All that Red cut in `harvest`.
pub fn Crew.reds_load(self) -> Load {
  Load {
    net_kg: 1300,
    machine: "{@manager.name}-red",
    from: "17:00:00",
    to: "18:00:00",
    day: "2026-07-25",
  }
}

// Red and Green cut side by side with 10 m headers and no delay, and in their usual lanes they log
// 1,020 and 1,224 kg. The loads that a machine cut alone are A1 and on, and the mixed ones follow.
// Returns the batch's path.
pub fn Crew.two_lanes(
  self,
  alone: [Load],
  mixed_kg: [Int],
  red: Track = lane(5.0, 20.0),
  green: Track = lane(15.0, 24.0),
) -> Text {
  batch = @open_batch()
  @add_log(batch, "red", red.csv(), width_m: 10, delay_s: 0)
  @add_log(batch, "green", green.csv(), width_m: 10, delay_s: 0)
  for at, load in alone { @enter(batch, "A{at + 1}", load) }
  for at, kg in mixed_kg {
    expect weigh(@manager, batch, "A{alone.size + at + 1}", kg, 14).status() == 200
  }

  batch
}

// Green logs 480 kg in this span of `two_lanes`, so its sensor reads a fifth too high.
pub fn greens_load() -> Load {
  Load { net_kg: 400, machine: "green", from: "10:00:10", to: "10:00:30" }
}

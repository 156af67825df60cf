// Takes the largest batch through the built server, with real sockets and files, and kills the
// server before reading the grid back. Then accepts it again with 2,000 spans.
import exec
import json { Json }
import settings
import unix
import web

data Login is Json { name: Text, password: Text }
data Joined is Json { token: Text }
data Created is Json { id: Text }
data Span is Json { net_kg: Int, logged_kg: Int }
data Machine is Json { factor: F64, spans: List<Span> }
data Preview is Json { revision: Int, readings: Int, passes: Int, machines: List<Machine> }
data Load is Json { net_kg: Int, moisture_percent: Int, machine: Text, from: Moment, to: Moment }
data Log is Json { logged_kg: Int, net_kg: Int }
data Logs is Json { items: List<Log> }
data Cell is Json { row: Int, column: Int, kg: Int, area_m2: Int }
data GridPage is Json { cells: List<Cell>, next: Int? }

const machines = 5
const lanes_per_machine = 100
const seconds_per_lane = 1000

// Each lane is 8 m wide and 2 km long. A machine jumps back to the south end for the next one.
fn log_of(machine: Int) -> Text {
  var log = "time,latitude,longitude,flow_kg_s\n"
  for second in 0..lanes_per_machine * seconds_per_lane {
    // Each machine's first lane is the last lane of the machine before it.
    lane = machine * (lanes_per_machine - 1) + second / seconds_per_lane
    (east, north) = (F64(4 + 8 * lane), F64(2 * (second % seconds_per_lane)))
    (latitude, longitude) = (52.0 + north / 111_267.4, 1.0 + east / 68_678.0)
    time = Moment.from_seconds(1_785_000_000 + second)
    log.add("{time},{latitude.to_fixed(7)},{longitude.to_fixed(7)},{10 + second % 7}\n")
  }

  log
}

// Returns the ids of the farm and the batch.
fn open_batch(api: web.Client) -> (Text, Text) {
  farm = api.post_json<Created>("/farms", `{"name":"Home Farm"}`).id
  field =
    api.post_json<Created>("/farms/{farm}/fields", `{"name":"Big","latitude":52,"longitude":1}`).id
  settings = json.object().put("standard_moisture_percent", 14).put("cell_size_m", 5)
  body = json.object().put("field", field).put("season", "2026").object("settings", settings)
  (farm, api.post_json<Created>("/farms/{farm}/batches", body.finish()).id)
}

// Starts the server, and waits until it says that it's ready.
fn start() -> exec.Child {
  program = settings.program("PROGRAM") else panic("PROGRAM isn't set")
  options = exec.Start { output: :pipe, error: :inherit, overrides: exec.any_environment() }
  :started(server) = exec.start(program, options) else panic("the server didn't start")
  if Exec.stream(server, :output)?.next() is none { panic("the server didn't start") }
  server
}

// Returns the preview that was accepted.
fn accept(api: web.Client, farm: Str, batch: Str) -> Preview {
  preview = api.get_json<Preview>("/farms/{farm}/batches/{batch}/preview")
  if (preview.readings, preview.passes) != (500_000, 500) { panic("the preview is wrong") }
  _ = api.post_json<Created>(
    "/farms/{farm}/batches/{batch}/accept",
    json.object().put("revision", preview.revision).finish(),
  )
  preview
}

fn check_grid(api: web.Client, farm: Str, batch: Str, total_kg: Int) {
  var cells = List<Cell>(), next: Int? = 0
  while next is some(from) {
    page = api.get_json<GridPage>("/farms/{farm}/batches/{batch}/grid?limit=50000&from={from}")
    cells.extend(page.cells)
    next = page.next
  }

  if cells.sum(cell => cell.kg) != total_kg { panic("the cells don't add up to the scale weight") }
  if cells.sum(cell => cell.area_m2) != 496 * 8 * 1998 { panic("the area isn't that of 496 lanes") }
  if Set.of(cells.map(cell => (cell.row, cell.column))).size != cells.size {
    panic("a cell is listed twice")
  }
}

fn check_shares(api: web.Client, farm: Str, batch: Str, shares: [Int]) {
  logs = api.get_json<Logs>("/farms/{farm}/batches/{batch}/logs").items
  if logs.any(log => log.logged_kg != 1_299_995) { panic("a log's grain is wrong") }
  if logs.map(log => log.net_kg) != shares { panic("a log's share is wrong") }
}

// Each span is 245 s, in which a machine logs 3,185 kg. The machines' factors go from 0.8 to 1.2.
// The ticket that's already there is replaced.
fn weigh_spans(api: web.Client, farm: Str, batch: Str) {
  for number in 0..2000 {
    (machine, turn) = (number % machines, number / machines)
    from = Moment.from_seconds(1_785_000_000 + 250 * turn)
    net_kg = (3185 * (8 + machine) + 5 * (turn % 2)) / 10
    load = Load { net_kg, moisture_percent: 14, machine: "{machine}", from, to: from + 245s }
    _ = api.request("/farms/{farm}/batches/{batch}/tickets/{number}", web.Request {
      method: "PUT",
      body: :json(json.encode(load)),
    })
  }
}

fn main() {
  url = settings.url("URL") else panic("URL isn't set")
  var api = web.Client { site: web.site(url), timeout: 120s }, server = start()
  login = Login { name: "ann", password: "a long password" }
  token = api.post_json<Joined>("/join", json.encode(login)).token
  api.auth = web.bearer_from_secret(copy token, url)

  (farm, batch) = open_batch(api)
  for machine in 0..machines {
    _ = api.post(
      "/farms/{farm}/batches/{batch}/logs?machine={machine}&width_m=8&delay_s=0",
      :bytes("text/csv", log_of(machine)),
    )
  }

  ticket = web.Request { method: "PUT", body: :json(`{"net_kg":1000000,"moisture_percent":20}`) }
  _ = api.request("/farms/{farm}/batches/{batch}/tickets/1", ticket)
  _ = accept(api, farm, batch)

  _ = exec.stop(server, :kill, 0s)
  server = start()
  check_grid(api, farm, batch, 930_233)
  check_shares(api, farm, batch, List.filled(machines, 200_000))

  _ = api.post_json<Created>("/farms/{farm}/batches/{batch}/reopen", "\{}")
  weigh_spans(api, farm, batch)
  for at, machine in accept(api, farm, batch).machines {
    if machine.spans.size != 400 or machine.factor != F64(8 + at) / 10.0 {
      panic("a factor is wrong")
    }

    if machine.spans.any(span => span.logged_kg != 3185) { panic("a span's grain is wrong") }
  }

  check_grid(api, farm, batch, 2000 * 3185)
  check_shares(api, farm, batch, List.filled_by(machines, at => 127_400 * (8 + at)))

  // On Windows, :term is a kill.
  stopped = exec.stop(server, :term, 10s)
  if stopped is not :exited(0) and Process.system() is not :windows {
    panic("the server didn't stop cleanly")
  }
}

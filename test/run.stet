// Takes the largest batch through the built server, with real sockets and files, and kills the
// server before reading the grid back.
import exec
import json { Json }
import settings
import unix
import web

data Login is Json { name: Text, password: Text }
data Joined is Json { token: Text }
data Created is Json { id: Text }
data Preview is Json { revision: Int, readings: Int, passes: Int }
data Cell is Json { row: Int, column: Int, kg: Int, area_m2: Int }
data GridPage is Json { cells: List<Cell>, next: Int? }

const machines = 5
const lanes_per_machine = 100
const seconds_per_lane = 1000

// Each lane is 8 m wide and 2 km long. A machine jumps back to the south end for the next one.
fn log_of(machine: Int) -> Text {
  var log = "time,latitude,longitude,flow_kg_s\n"
  for second in 0..lanes_per_machine * seconds_per_lane {
    // Each machine's first lane is the last lane of the machine before it.
    lane = machine * (lanes_per_machine - 1) + second / seconds_per_lane
    (east, north) = (F64(4 + 8 * lane), F64(2 * (second % seconds_per_lane)))
    (latitude, longitude) = (52.0 + north / 111_267.4, 1.0 + east / 68_678.0)
    time = Moment.from_seconds(1_785_000_000 + second)
    log.add("{time},{latitude.to_fixed(7)},{longitude.to_fixed(7)},{10 + second % 7}\n")
  }

  log
}

// Returns the ids of the farm and the batch.
fn open_batch(api: web.Client) -> (Text, Text) {
  farm = api.post_json<Created>("/farms", `{"name":"Home Farm"}`).id
  field =
    api.post_json<Created>("/farms/{farm}/fields", `{"name":"Big","latitude":52,"longitude":1}`).id
  settings = json.object().put("standard_moisture_percent", 14).put("cell_size_m", 5)
  body = json.object().put("field", field).put("season", "2026").object("settings", settings)
  (farm, api.post_json<Created>("/farms/{farm}/batches", body.finish()).id)
}

// Starts the server, and waits until it says that it's ready.
fn start() -> exec.Child {
  program = settings.program("PROGRAM") else panic("PROGRAM isn't set")
  options = exec.Start { output: :pipe, error: :inherit, overrides: exec.any_environment() }
  :started(server) = exec.start(program, options) else panic("the server didn't start")
  if Exec.stream(server, :output)?.next() is none { panic("the server didn't start") }
  server
}

fn main() {
  url = settings.url("URL") else panic("URL isn't set")
  var api = web.Client { site: web.site(url), timeout: 120s }, server = start()
  login = Login { name: "ann", password: "a long password" }
  token = api.post_json<Joined>("/join", json.encode(login)).token
  api.auth = web.bearer_from_secret(copy token, url)

  (farm, batch) = open_batch(api)
  for machine in 0..machines {
    _ = api.post(
      "/farms/{farm}/batches/{batch}/logs?machine={machine}&width_m=8&delay_s=0",
      :bytes("text/csv", log_of(machine)),
    )
  }

  ticket = web.Request { method: "PUT", body: :json(`{"net_kg":1000000,"moisture_percent":20}`) }
  _ = api.request("/farms/{farm}/batches/{batch}/tickets/1", ticket)
  preview = api.get_json<Preview>("/farms/{farm}/batches/{batch}/preview")
  if (preview.readings, preview.passes) != (500_000, 500) { panic("the preview is wrong") }
  _ = api.post_json<Created>(
    "/farms/{farm}/batches/{batch}/accept",
    json.object().put("revision", preview.revision).finish(),
  )

  _ = exec.stop(server, :kill, 0s)
  server = start()
  var cells = List<Cell>(), next: Int? = 0
  while next is some(from) {
    page = api.get_json<GridPage>("/farms/{farm}/batches/{batch}/grid?limit=50000&from={from}")
    cells.extend(page.cells)
    next = page.next
  }

  if cells.sum(cell => cell.kg) != 930_233 { panic("the cells don't add up to the scale weight") }
  if cells.sum(cell => cell.area_m2) != 496 * 8 * 1998 { panic("the area isn't that of 496 lanes") }
  if Set.of(cells.map(cell => (cell.row, cell.column))).size != cells.size {
    panic("a cell is listed twice")
  }

  // On Windows, :term is a kill.
  stopped = exec.stop(server, :term, 10s)
  if stopped is not :exited(0) and Process.system() is not :windows {
    panic("the server didn't stop cleanly")
  }
}

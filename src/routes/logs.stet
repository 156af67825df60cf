// The combine logs in a batch.
import error
import format
import json { Json }
import url
import server/http { Created, Reply, Request, Response, SignedIn }
import server/private_rows { Private }
import server/saved_state { Tx }
import server/verbs { Verbs }
import /src/access { Viewer }
import /src/batch/log_entry { LogEntry }
import /src/farm { Name }
import /src/harvest/cleaning
import /src/harvest/grain
import /src/harvest/ground { WidthM }
import /src/harvest/log_file
import /src/harvest/plane { Plane }
import /src/harvest/scale { Ticket }
import /src/harvest/shares
import /src/harvest/track { DelaySeconds }
import /src/refusals
import /src/state { database, State }
import ./batches
import ./loading { StoredSamples }

pub fn add_routes(edit router: http.Router<Text>) {
  router.with(http.Options { max_body: 20 << 20, cpu: 5s }, group => {
    group.with_errors(refusals.with_values_filled_in, quoting => {
      quoting.write("POST /farms/:farm/batches/:batch/logs", upload)
    })
  })

  router.with(loading.heavy, group => { group.read("GET /farms/:farm/batches/:batch/logs", list) })

  router.write("PATCH /farms/:farm/batches/:batch/logs/:log", correct)
  router.write("DELETE /farms/:farm/batches/:batch/logs/:log", remove)

  // There's room to name every reading of the longest log.
  router.with(http.Options { max_body: 2 << 20, cpu: 5s }, group => {
    group.write("POST /farms/:farm/batches/:batch/logs/:log/restore", restore)
    group.write("POST /farms/:farm/batches/:batch/logs/:log/unrestore", unrestore)
  })
}

pub data LogReply is Json {
  id: Text,
  machine: Text,
  width_m: F64,
  delay_s: Int,
  uploaded_by: Text,
  starts: Moment,
  ends: Moment,
  readings: Int,
  restored: Int,
}

fn reply(id: Str, entry: LogEntry) -> LogReply {
  LogEntry { machine, width_m, delay_s, uploaded_by, starts, ends, readings, .. } = entry
  LogReply {
    id,
    machine,
    width_m,
    delay_s,
    uploaded_by,
    starts,
    ends,
    readings,
    restored: entry.restored.size,
  }
}

data Upload is http.Query { machine: Name, width_m: WidthM, delay_s: DelaySeconds = 12 }

// The library ignores a query's other names, so a misspelled delay would be taken as the default.
fn check_upload_names(request: Request) {
  query = request.target().cut('?').1 else ""
  for param in url.parse_query(query) {
    if param.name is not "machine" | "width_m" | "delay_s" {
      refusal =
        error.bad_request("an upload takes only machine, width_m and delay_s", code: "unknown_name")
      fail error.with_field(refusal, param.name)
    }
  }
}

fn upload(
  caller: SignedIn<Text>,
  request: Request,
  farm: Str,
  batch: Str,
  query: http.Later<Upload>,
  file: http.Body,
) -> Response {
  // The names come first, so that a misspelled one is named even if the right one is then missing.
  check_upload_names(request)
  about = query.read()

  // Parsing takes a while, so a stranger is refused first.
  _ = access.viewer_for(database.state(), caller, farm, :work)
  samples = request.compute(() => log_file.parse(file.bytes))

  database.write(request, caller, (state, tx) => {
    viewer = access.writer_for(state, tx, farm, :work)
    id = tx.new_id()
    entry = LogEntry {
      machine: about.machine,
      width_m: about.width_m,
      delay_s: about.delay_s,
      uploaded_by: tx.user_id,
      starts: samples[0].time,
      ends: samples[samples.size - 1].time,
      readings: samples.size,
    }

    batches.find(state, viewer, batch).inputs.check_log_is_new(entry, other => {
      log_file.is_copy(samples, loading.open(viewer, loading.fetch(state, (farm, batch, other))))
    })

    _ = batches.revise(edit state, viewer, batch, inputs => inputs.add_log(id, entry))
    state.samples.insert((farm, batch, id), Private(farm, samples))
    Created(reply(id, entry)).respond()
  })
}

pub data ListedLog is Json {
  log: format.Flat<LogReply>,
  logged_kg: Int,
  net_kg: Int??,  // left out for an operator, and null if the logs have no shares
}

pub data Logs is Json { items: List<ListedLog> }

fn list(caller: SignedIn<Text>, request: Request, farm: Str, batch: Str) -> Logs {
  database.read(request, state => shown_to(state, caller, farm, batch))
}

// This is apart from its handler so that privacy.stet can prove that it hides the tickets. So the
// handler mustn't add anything to it.
pub fn shown_to(state: State, caller: SignedIn<Text>, farm: Str, batch: Str) -> Logs {
  viewer = access.viewer_for(state, caller, farm, :work)
  found = batches.find(state, viewer, batch)
  tickets = if viewer.sees_shares() { some(found.inputs.tickets) } else { none }
  plane = loading.plane_of(state, viewer, found)
  samples = loading.fetch_all(state, farm, batch, found.inputs.logs)
  listing(viewer, found.inputs.logs, samples, plane, tickets)
}

// This is never given the filters, and it's only given the tickets if the viewer may see the
// shares.
fn listing(
  viewer: Viewer,
  logs: Map<Text, LogEntry>,
  samples: [StoredSamples],
  plane: Plane,
  tickets: Map<Text, Ticket>?,
) -> Logs {
  readings = cleaning.unjudged(loading.runs_of(viewer, logs.values(), samples), plane)
  logged = grain.logged_by_run(logs.size, readings)
  machines = logs.map((_, entry) => entry.machine)
  shows_shares = tickets is not none
  shares_kg = if tickets is some(loads) { shares.of_runs(machines, loads, readings) } else { none }
  replies = logs.map((id, entry) => reply(id, entry))
  Logs {
    items: List.filled_by(replies.size, at => {
      share_kg = shares_kg.map(all => all[at])
      ListedLog {
        log: format.Flat { value: replies[at] },
        logged_kg: logged[at].whole_kg(),
        net_kg: if shows_shares { some(share_kg) } else { none },
      }
    }),
  }
}

// Makes a manager's change to one log.
fn edit_log(
  edit state: State,
  tx: Tx,
  farm: Str,
  batch: Str,
  log: Str,
  change: fn(edit LogEntry) fails error.Error,
) -> Response {
  viewer = access.writer_for(state, tx, farm, :manage)
  revised = batches.revise(edit state, viewer, batch, inputs => {
    edit entry = inputs.logs.get(log) else fail error.not_found()
    change(edit entry)
  })

  http.json_of(200, reply(log, revised.inputs.logs[log]))
}

data Correction is Json { width_m: WidthM? = none, delay_s: DelaySeconds? = none }

fn correct(
  caller: SignedIn<Text>,
  request: Request,
  farm: Str,
  batch: Str,
  log: Str,
  new: Correction,
) -> Response {
  database.write(
    request,
    caller,
    (state, tx) => edit_log(edit state, tx, farm, batch, log, entry => {
      if new.width_m is some(width) { entry.width_m = width }
      if new.delay_s is some(delay) { entry.delay_s = delay }
    }),
  )
}

data Chosen is Json { readings: List<Int> }

fn restore(
  caller: SignedIn<Text>,
  request: Request,
  farm: Str,
  batch: Str,
  log: Str,
  chosen: Chosen,
) -> Response {
  database.write(request, caller, (state, tx) => {
    edit_log(edit state, tx, farm, batch, log, entry => entry.restore(chosen.readings))
  })
}

fn unrestore(
  caller: SignedIn<Text>,
  request: Request,
  farm: Str,
  batch: Str,
  log: Str,
  chosen: Chosen,
) -> Response {
  database.write(request, caller, (state, tx) => {
    edit_log(edit state, tx, farm, batch, log, entry => entry.unrestore(chosen.readings))
  })
}

fn remove(caller: SignedIn<Text>, request: Request, farm: Str, batch: Str, log: Str) -> Response {
  database.write(request, caller, (state, tx) => {
    viewer = access.writer_for(state, tx, farm, :work)
    _ = batches.revise(edit state, viewer, batch, inputs => {
      viewer.permit_removal(error.found(inputs.logs.get(log)).uploaded_by)
      inputs.logs.retain((id, _) => id != log)
    })

    state.samples.remove((farm, batch, log))
    http.empty(204)
  })
}

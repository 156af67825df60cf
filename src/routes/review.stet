// Previewing what the filters remove from a batch.
import error
import json { Json }
import server/http { Request, SignedIn }
import server/private_rows { Private }
import server/verbs { Verbs }
import /src/access { Viewer }
import /src/batch { Batch, LogEntry }
import /src/harvest/cleaning { Reading, Reason, Run, Status }
import /src/harvest/log_file { Sample }
import /src/harvest/plane { Plane }
import /src/preview { Preview }
import /src/state { database, State }
import ./batches
import ./paging { Span }

// For routes that go through every reading of a batch.
pub const heavy = http.Options { cpu: 60s, time_limit: 120s, memory: 1 << 30 }

pub fn add_routes(edit router: http.Router<Text>) {
  router.with(heavy, group => {
    group.read("GET /farms/:farm/batches/:batch/preview", show_preview)
    group.read("GET /farms/:farm/batches/:batch/readings", list_readings)
  })
}

pub data Cleaned { batch: Batch, plane: Plane, readings: List<Reading> }

pub fn plane_of(state: State, viewer: Viewer, batch: Batch) -> Plane {
  stored = state.fields.get(viewer.key(batch.field)) else panic("a batch keeps its field")
  field = viewer.open(stored)
  Plane(field.latitude, field.longitude)
}

pub type StoredSamples = Private<List<Sample>>?

// `logs` are those of the batch with this id.
pub fn samples_of(
  state: State,
  farm: Str,
  id: Str,
  logs: Map<Text, LogEntry>,
) -> List<StoredSamples> {
  // This shows the proof in privacy.stet that reading the disk twice gives the same rows.
  claim identical(result, keys_of(farm, id, logs).map(key => state.samples.row(key)))

  keys_of(farm, id, logs).map(key => state.samples.get(key))
}

fn keys_of(farm: Str, id: Str, logs: Map<Text, LogEntry>) -> List<(Text, Text, Text)> {
  logs.map((log, _) => (farm, id, log))
}

pub fn runs_of(viewer: Viewer, logs: [LogEntry], samples: [StoredSamples]) -> List<Run> {
  List.filled_by(logs.size, at => {
    stored = samples[at] else panic("a log has its samples")
    Run {
      samples: viewer.open(stored),
      width: logs[at].width_m,
      delay: logs[at].delay_s,
      restored: logs[at].restored,
    }
  })
}

// Verdicts aren't stored. They're worked out from the logs each time, so they're never out of date.
pub fn clean(state: State, viewer: Viewer, id: Str) -> Cleaned {
  batch = batches.find(state, viewer, id)
  plane = plane_of(state, viewer, batch)
  logs = batch.inputs.logs
  runs = runs_of(viewer, logs.values(), samples_of(state, viewer.farm(), id, logs))
  Cleaned { readings: cleaning.clean(runs, plane, batch.inputs.settings.filters), batch, plane }
}

fn show_preview(caller: SignedIn<Text>, request: Request, farm: Str, batch: Str) -> Preview {
  database.read(request, state => {
    cleaned = clean(state, access.viewer_for(state, caller, farm, :manage), batch)
    Preview(cleaned.batch, cleaned.readings)
  })
}

data Search is http.Query { log: Text? = none, status: Status? = none, reason: Reason? = none }

// The flow is the one that was shifted to this place, and not the one in this row of the log.
data ReadingReply {
  log: Text,
  number: Int,
  time: Moment,
  latitude: F64,
  longitude: F64,
  pass: Int?,
  speed_m_s: F64,
  flow_kg_s: F64?,
  overlap_percent: F64,
  status: Status,
  reason: Reason?,
}

ReadingReply is Json { writes_null = true }

data Readings { revision: Int, total: Int, items: List<ReadingReply>, next: Int? }
Readings is Json { writes_null = true }

fn reply(reading: Reading, log: Str, plane: Plane) -> ReadingReply {
  (latitude, longitude) = plane.degrees_of(reading.step.to.at)
  ReadingReply {
    log,
    number: reading.number,
    time: Moment.from_seconds(reading.step.second),
    latitude: rounded(latitude, 7),
    longitude: rounded(longitude, 7),
    pass: reading.pass,
    speed_m_s: rounded(reading.step.speed_m_s(), 2),
    flow_kg_s: reading.step.flow_kg_s,
    overlap_percent: rounded(reading.overlap_percent, 1),
    status: reading.status(),
    reason: reading.reason,
  }
}

pub fn rounded(number: F64, places: Int) -> F64 {
  scale = F64(Int(10).pow(places))
  (number * scale).round() / scale
}

fn list_readings(
  caller: SignedIn<Text>,
  request: Request,
  farm: Str,
  batch: Str,
  search: Search,
  span: Span,
) -> Readings {
  database.read(request, state => {
    cleaned = clean(state, access.viewer_for(state, caller, farm, :manage), batch)
    logs = cleaned.batch.inputs.logs.keys()
    if search.log is some(log) and not logs.has(log) { fail error.not_found() }
    found = cleaned.readings.filter(reading => {
      (search.log is none or search.log == logs[reading.run])
        and (search.status is none or search.status == reading.status())
        and (search.reason is none or search.reason == reading.reason)
    })

    Readings {
      revision: cleaned.batch.revision,
      total: found.size,
      items: span.of(found).map(reading => reply(reading, logs[reading.run], cleaned.plane)),
      next: span.next(found.size),
    }
  })
}

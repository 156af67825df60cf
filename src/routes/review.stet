// Previewing what the filters remove from a batch, and listing its readings.
import error
import json { Json }
import server/http { Request, SignedIn }
import server/verbs { Verbs }
import /src/access
import /src/harvest/cleaning { Reading, Reason, Status }
import /src/harvest/plane { Plane }
import /src/preview { Preview }
import /src/state { database }
import ./loading
import ./paging { WantedRange }
import ./rounding { rounded }

pub fn add_routes(edit router: http.Router<Text>) {
  router.with(loading.heavy, group => {
    group.read("GET /farms/:farm/batches/:batch/preview", show_preview)
    group.read("GET /farms/:farm/batches/:batch/readings", list_readings)
  })
}

fn show_preview(caller: SignedIn<Text>, request: Request, farm: Str, batch: Str) -> Preview {
  database.read(request, state => {
    cleaned = loading.clean(state, access.viewer_for(state, caller, farm, :manage), batch)
    Preview(cleaned.batch, cleaned.readings)
  })
}

data Search is http.Query { log: Text? = none, status: Status? = none, reason: Reason? = none }

// The flow is the one that was shifted to this place, and not the one in this row of the log.
data ReadingReply {
  log: Text,
  number: Int,
  time: Moment,
  latitude: F64,
  longitude: F64,
  pass: Int?,
  speed_m_s: F64,
  flow_kg_s: F64?,
  overlap_percent: F64,
  status: Status,
  reason: Reason?,
}

ReadingReply is Json { writes_null = true }

data Readings { revision: Int, total: Int, items: List<ReadingReply>, next: Int? }
Readings is Json { writes_null = true }

fn reply(reading: Reading, log: Str, plane: Plane) -> ReadingReply {
  (latitude, longitude) = plane.degrees_of(reading.step.to.at)
  ReadingReply {
    log,
    number: reading.number,
    time: Moment.from_seconds(reading.step.second),
    latitude: rounded(latitude, 7),
    longitude: rounded(longitude, 7),
    pass: reading.pass,
    speed_m_s: rounded(reading.step.speed_m_s(), 2),
    flow_kg_s: reading.step.flow_kg_s,
    overlap_percent: rounded(reading.overlap_percent, 1),
    status: reading.status(),
    reason: reading.reason,
  }
}

fn list_readings(
  caller: SignedIn<Text>,
  request: Request,
  farm: Str,
  batch: Str,
  search: Search,
  wanted: WantedRange,
) -> Readings {
  database.read(request, state => {
    cleaned = loading.clean(state, access.viewer_for(state, caller, farm, :manage), batch)
    logs = cleaned.batch.inputs.logs.keys()
    if search.log is some(log) and not logs.has(log) { fail error.not_found() }
    found = cleaned.readings.filter(reading => {
      (search.log is none or search.log == logs[reading.run])
        and (search.status is none or search.status == reading.status())
        and (search.reason is none or search.reason == reading.reason)
    })

    Readings {
      revision: cleaned.batch.revision,
      total: found.size,
      items: wanted.of(found).map(reading => reply(reading, logs[reading.run], cleaned.plane)),
      next: wanted.next(found.size),
    }
  })
}

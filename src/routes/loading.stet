// Loads a batch's field and samples from the store, for the routes that go through its readings.
import server/http
import server/private_rows { Private }
import /src/access { Viewer }
import /src/batch { Batch }
import /src/batch/log_entry { LogEntry }
import /src/harvest/cleaning { Reading, Run }
import /src/harvest/log_file { Sample }
import /src/harvest/plane { Plane }
import /src/state { State }
import ./batches

// The limits for a route that goes through every reading of a batch.
pub const heavy = http.Options { cpu: 60s, time_limit: 120s, memory: 1 << 30 }

pub fn plane_of(state: State, viewer: Viewer, batch: Batch) -> Plane {
  stored = state.fields.get(viewer.key(batch.field)) else panic("a batch keeps its field")
  field = viewer.open(stored)
  Plane(field.latitude, field.longitude)
}

// A log's samples as the store gives them. They're fetched in one step and opened in another, so
// that the proof in privacy.stet can see that the work on them reads nothing else in the store.
pub type StoredSamples = Private<List<Sample>>?

// The key is the ids of the farm, the batch and the log.
pub fn fetch(state: State, key: (Text, Text, Text)) -> StoredSamples { state.samples.get(key) }

// `logs` are those of the batch with this id.
pub fn fetch_all(
  state: State,
  farm: Str,
  id: Str,
  logs: Map<Text, LogEntry>,
) -> List<StoredSamples> {
  // This shows the proof in privacy.stet that reading the disk twice gives the same rows.
  claim identical(result, keys_of(farm, id, logs).map(key => state.samples.row(key)))

  keys_of(farm, id, logs).map(key => fetch(state, key))
}

fn keys_of(farm: Str, id: Str, logs: Map<Text, LogEntry>) -> List<(Text, Text, Text)> {
  logs.map((log, _) => (farm, id, log))
}

pub fn open(viewer: Viewer, stored: StoredSamples) -> List<Sample> {
  if stored is none { panic("a log has its samples") }
  viewer.open(stored)
}

// No reading in these is restored, since that makes no difference to a log's grain or its share.
pub fn runs_of(viewer: Viewer, logs: [LogEntry], samples: [StoredSamples]) -> List<Run> {
  List.filled_by(logs.size, at => Run {
    samples: open(viewer, samples[at]),
    width: logs[at].width_m,
    delay: logs[at].delay_s,
  })
}

pub data Cleaned { batch: Batch, plane: Plane, readings: List<Reading> }

// Verdicts aren't stored. They're worked out from the logs each time, so they're never out of date.
pub fn clean(state: State, viewer: Viewer, id: Str) -> Cleaned {
  batch = batches.find(state, viewer, id)
  plane = plane_of(state, viewer, batch)
  logs = batch.inputs.logs
  entries = logs.values()
  var runs = runs_of(viewer, entries, fetch_all(state, viewer.farm(), id, logs))
  for at, edit run in runs { run.restored = entries[at].restored }
  Cleaned { readings: cleaning.clean(runs, plane, batch.inputs.settings.filters), batch, plane }
}

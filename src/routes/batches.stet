// Opening a batch for a field, and its settings.
import error
import json { Json }
import server/http { Created, Reply, Request, Response, SignedIn }
import server/private_rows { Private }
import server/verbs { Verbs }
import /src/access { Viewer }
import /src/batch { Batch }
import /src/batch/inputs { Inputs, Settings }
import /src/farm { Name }
import /src/state { database, State }
import ./paging { Page, Wanted }

pub fn add_routes(edit router: http.Router<Text>) {
  router.write("POST /farms/:farm/batches", create)
  router.read("GET /farms/:farm/batches", list)
  router.read("GET /farms/:farm/batches/:batch", show)
  router.write("PATCH /farms/:farm/batches/:batch/settings", change_settings)
  router.write("DELETE /farms/:farm/batches/:batch", remove)
}

pub fn find(state: State, viewer: Viewer, id: Str) -> Batch {
  viewer.open(state.batches.get(viewer.key(id)))
}

pub fn save(edit state: State, viewer: Viewer, id: Str, take batch: Batch) {
  state.batches.put(viewer.key(id), Private(viewer.farm(), batch))
}

// Saves a new revision of the batch, whose inputs `change` has edited, and returns it. The
// refusals of `change` come before that of an accepted batch.
pub fn revise(
  edit state: State,
  viewer: Viewer,
  id: Str,
  change: fn(edit Inputs) fails error.Error,
) -> Batch {
  var batch = find(state, viewer, id), inputs = copy batch.inputs
  change(edit inputs)
  batch.revise(inputs)
  save(edit state, viewer, id, batch)
  batch
}

pub data BatchReply is Json {
  id: Text,
  field: Text,
  season: Text,
  revision: Int?,  // left out for an operator
  is_accepted: Bool,
  settings: Settings,
}

pub fn reply(viewer: Viewer, id: Str, batch: Batch) -> BatchReply {
  Batch { field, season, revision, is_accepted, inputs } = batch
  BatchReply {
    id,
    field,
    season,
    revision: if viewer.sees_revisions() { revision } else { none },
    is_accepted,
    settings: inputs.settings,
  }
}

data NewBatch is Json { field: Name, season: Name, settings: Settings }

fn create(caller: SignedIn<Text>, request: Request, farm: Str, new: NewBatch) -> Response {
  database.write(request, caller, (state, tx) => {
    viewer = access.writer_for(state, tx, farm, :manage)
    _ = viewer.open(state.fields.get(viewer.key(new.field)))
    (id, batch) = (tx.new_id(), Batch(new.field, new.season, new.settings))
    if state.batches.has_conflict(viewer.key(id), Private(farm, batch)) {
      fail error.conflict("That field already has a batch for that season.", code: "batch_exists")
    }

    state.batches.insert(viewer.key(id), Private(farm, batch))
    Created(reply(viewer, id, batch)).respond()
  })
}

fn list(caller: SignedIn<Text>, request: Request, farm: Str, wanted: Wanted) -> Page<BatchReply> {
  database.read(request, state => {
    viewer = access.viewer_for(state, caller, farm, :work)
    rows = state.batches.all().under(farm)
    Page(
      rows.page(
        wanted.from,
        wanted.limit,
        ((_, id), stored) => reply(viewer, id, viewer.open(stored)),
      )
    )
  })
}

fn show(caller: SignedIn<Text>, request: Request, farm: Str, batch: Str) -> BatchReply {
  database.read(request, state => shown_to(state, caller, farm, batch))
}

// This is apart from its handler so that privacy.stet can prove that it hides the tickets. So the
// handler mustn't add anything to it.
pub fn shown_to(state: State, caller: SignedIn<Text>, farm: Str, batch: Str) -> BatchReply {
  viewer = access.viewer_for(state, caller, farm, :work)
  reply(viewer, batch, find(state, viewer, batch))
}

fn change_settings(
  caller: SignedIn<Text>,
  request: Request,
  farm: Str,
  batch: Str,
  patch: http.Patch<Settings>,
) -> Response {
  database.write(request, caller, (state, tx) => {
    viewer = access.writer_for(state, tx, farm, :manage)
    revised = revise(edit state, viewer, batch, inputs => {
      inputs.settings = patch.applied_to(inputs.settings)
    })

    http.json_of(200, reply(viewer, batch, revised))
  })
}

fn remove(caller: SignedIn<Text>, request: Request, farm: Str, batch: Str) -> Response {
  database.write(request, caller, (state, tx) => {
    viewer = access.writer_for(state, tx, farm, :manage)
    found = find(state, viewer, batch)
    found.check_open()
    for log, _ in found.inputs.logs { state.samples.remove((farm, batch, log)) }
    state.batches.remove(viewer.key(batch))
    http.empty(204)
  })
}

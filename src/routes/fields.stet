// A farm's fields.
import json { Json }
import server/http { Created, Reply, Request, Response, SignedIn }
import server/private_rows { Private }
import server/verbs { Verbs }
import /src/access
import /src/farm { Field, Name }
import /src/harvest/log_file { Longitude }
import /src/harvest/plane { FieldLatitude }
import /src/state { database }
import ./paging { Page, Wanted }

pub fn add_routes(edit router: http.Router<Text>) {
  router.write("POST /farms/:farm/fields", create)
  router.read("GET /farms/:farm/fields", list)
  router.write("DELETE /farms/:farm/fields/:field", remove)
}

data NewField is Json { name: Name, latitude: FieldLatitude, longitude: Longitude }
data FieldReply is Json { id: Text, name: Text, latitude: F64, longitude: F64 }

fn reply(id: Str, field: Field) -> FieldReply {
  FieldReply { id, name: field.name, latitude: field.latitude, longitude: field.longitude }
}

fn create(caller: SignedIn<Text>, request: Request, farm: Str, new: NewField) -> Response {
  database.write(request, caller, (state, tx) => {
    _ = access.writer_for(state, tx, farm, :manage)
    (id, field) =
      (tx.new_id(), Field { name: new.name, latitude: new.latitude, longitude: new.longitude })
    state.fields.insert((farm, id), Private(farm, field))
    Created(reply(id, field)).respond()
  })
}

fn list(caller: SignedIn<Text>, request: Request, farm: Str, wanted: Wanted) -> Page<FieldReply> {
  database.read(request, state => {
    viewer = access.viewer_for(state, caller, farm, :work)
    rows = state.fields.all().under(farm)
    Page(rows.page(wanted.from, wanted.limit, ((_, id), stored) => reply(id, viewer.open(stored))))
  })
}

fn remove(caller: SignedIn<Text>, request: Request, farm: Str, field: Str) -> Response {
  database.write(request, caller, (state, tx) => {
    _ = access.writer_for(state, tx, farm, :manage).open(state.fields.get((farm, field)))
    state.fields.remove((farm, field))
    http.empty(204)
  })
}

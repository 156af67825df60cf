// Starting a farm.
import json { Json }
import server/http { Created, Reply, Request, Response, SignedIn }
import server/private_rows { Private }
import server/verbs { Verbs }
import /src/farm { Farm, Name, Role }
import /src/state { database }

pub fn add_routes(edit router: http.Router<Text>) { router.write("POST /farms", create) }

data NewFarm is Json { name: Name }
data FarmReply is Json { id: Text, name: Text, role: Role }

fn create(caller: SignedIn<Text>, request: Request, new: NewFarm) -> Response {
  database.write(request, caller, (state, tx) => {
    id = tx.new_id()
    state.farms.insert(id, Private(id, Farm(new.name, tx.user_id)))
    Created(FarmReply { id, name: new.name, role: :manager }).respond()
  })
}

// Farms, and who works on them.
import codec
import error
import json { Json }
import sha256
import server/http { Created, Reply, Request, Response, SignedIn }
import server/private_rows { Private }
import server/verbs { Verbs }
import /src/access
import /src/farm { Farm, Name, Role }
import /src/state { database, State }
import ./paging { Page, Wanted }

pub fn add_routes(edit router: http.Router<Text>) {
  router.write("POST /farms", create)
  router.read("GET /farms", list)
  router.read("GET /farms/:farm/people", list_people)
  router.write("POST /farms/:farm/invitations", invite)
  router.write("POST /farms/:farm/people", join)
  router.write("DELETE /farms/:farm/people/:member", remove_person)
}

data NewFarm is Json { name: Name }
data FarmReply is Json { id: Text, name: Text, role: Role }

fn create(caller: SignedIn<Text>, request: Request, new: NewFarm) -> Response {
  database.write(request, caller, (state, tx) => {
    id = tx.new_id()
    state.farms.insert(id, Private(id, Farm(new.name, tx.user_id)))
    Created(FarmReply { id, name: new.name, role: :manager }).respond()
  })
}

fn list(caller: SignedIn<Text>, request: Request, wanted: Wanted) -> Page<FarmReply> {
  database.read(request, state => {
    rows = state.farms.all_with_key(it => it.person, caller.id)
    Page(rows.page(wanted.from, wanted.limit, (id, stored) => {
      viewer = access.viewer_for(state, caller, id, :work)
      FarmReply { id, name: viewer.open(stored).name, role: viewer.role }
    }))
  })
}

data Person is Json { id: Text, name: Text, role: Role }
data People is Json { items: List<Person> }

fn list_people(caller: SignedIn<Text>, request: Request, farm: Str) -> People {
  people = database.read(request, state => {
    access.viewer_for(state, caller, farm, :work).open(state.farms.get(farm)).people
  })

  accounts = database.members()
  items = people.map((id, role) => {
    account = accounts.get(id) else panic("accounts are never removed")
    Person { id, name: account.name, role }
  })

  People { items }
}

data NewInvitation is Json { role: Role }
data InvitationCode is Json { code: Text }

fn hash(code: Str) -> Text { codec.hex(sha256.sha256(code)) }

fn invite(caller: SignedIn<Text>, request: Request, farm: Str, new: NewInvitation) -> Response {
  code = codec.hex(Random.bytes(16))
  database.write(request, caller, (state, tx) => {
    var changed = access.writer_for(state, tx, farm, :manage).open(state.farms.get(farm))
    changed.invite(hash(code), new.role, tx.now)
    state.farms.put(farm, Private(farm, changed))
    tx.mark_response_secret()
    Created(InvitationCode { code }).respond()
  })
}

fn join(caller: SignedIn<Text>, request: Request, farm: Str, sent: InvitationCode) -> Response {
  database.write(request, caller, (state, tx) => {
    access.redeem_invitation(edit state, tx, farm, hash(sent.code))
    viewer = access.writer_for(state, tx, farm, :work)
    name = viewer.open(state.farms.get(farm)).name
    Created(FarmReply { id: farm, name, role: viewer.role }).respond()
  })
}

fn remove_person(caller: SignedIn<Text>, request: Request, farm: Str, member: Str) -> Response {
  database.write(request, caller, (state, tx) => {
    viewer = access.writer_for(state, tx, farm, :work)
    viewer.permit_removal(member)
    current = viewer.open(state.farms.get(farm))
    if not current.people.has(member) { fail error.not_found() }
    state.farms.put(farm, Private(farm, current.without(member)))
    tx.withhold_stored_responses(member)
    http.empty(204)
  })
}

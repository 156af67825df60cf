// Who may do what. Handlers look inside rows only through these functions, and don't test the
// caller themselves.
import error
import server/http
import server/private_rows { Private, Reader }
import server/saved_state { Tx }
import ./farm { Role }
import ./state { Farms, State }

// `work` is seeing the farm's fields and batches, and supplying logs. `manage` is all the rest.
pub type Action = work | manage

table may(role: Role, action: Action) -> Bool {
  :manager  | _       => true
  :operator | :work   => true
  :operator | :manage => false
}

// One of a farm's people, who has been allowed an action.
pub check Viewer { reader: Reader, member: Text, pub readonly role: Role }

// Someone else's farm gets 404, as if it didn't exist.
fn admit(farms: Farms, member: Str, farm_id: Str, action: Action) -> Viewer {
  claim if succeeds { result.reader.owner == farm_id and result.member == member }
  claim if succeeds {
    farms.row(farm_id) is some(stored)
      and stored.read(result.reader) is some(farm)
      and farm.people.get(member) == some(result.role)
  }

  claim if succeeds and action is :manage { result.role is :manager }

  reader = private_rows.read_as(farm_id)
  stored = error.found(farms.get(farm_id))
  role = error.found(stored.read(reader)?.people.get(member))
  if not may(role, action) {
    fail error.forbidden("Only a manager can do that.", code: "not_manager")
  }

  Viewer { reader, member, role }
}

pub fn viewer_for(
  state: State,
  caller: http.SignedIn<Text>,
  farm_id: Str,
  action: Action,
) -> Viewer {
  admit(state.farms, caller.id, farm_id, action)
}

// The same inside a change, for the member that the change is made for.
pub fn writer_for(state: State, tx: Tx, farm_id: Str, action: Action) -> Viewer {
  admit(state.farms, tx.user_id, farm_id, action)
}

// Adds the member that the change is for to the farm. A code that doesn't work gets 404, as a farm
// that doesn't exist does.
pub fn redeem_invitation(edit state: State, tx: Tx, farm_id: Str, code_hash: Str) {
  stored = error.found(state.farms.get(farm_id))
  var farm = copy error.found(stored.read(private_rows.read_as(farm_id)))
  _ = error.found(farm.admit(tx.user_id, code_hash, tx.now))
  state.farms.put(farm_id, Private(farm_id, farm))
}

pub fn Viewer.farm(self) -> Str { @reader.owner }
pub fn Viewer.key(self, id: Str) -> (Text, Text) { (@farm(), id) }

// Looks inside a row of the viewer's farm. A missing row gets 404, and so does another farm's.
pub fn Viewer.open<T: Copy + Owned>(self, row: Private<T>?) -> T {
  stored = row else fail error.not_found()
  error.found(stored.read(@reader))
}

// A batch's revision counts the changes to its tickets, so it would give away the number of loads.
pub fn Viewer.sees_revisions(self) -> Bool { may(@role, :manage) }

// The logs' shares add up to the tickets' weight, and show the machines' factors.
pub fn Viewer.sees_shares(self) -> Bool { may(@role, :manage) }

// Anyone may take back what's their own, such as their place on the farm. A manager may take back
// anyone's.
pub fn Viewer.permit_removal(self, belongs_to: Str) {
  if belongs_to != @member and not may(@role, :manage) {
    fail error.forbidden("Only a manager can remove what isn't their own.", code: "not_manager")
  }
}

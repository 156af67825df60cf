// Proves that reading a batch, its logs or its tickets tells nobody but a manager anything about
// the tickets, whether it's open or accepted. Nothing calls this code. The other routes are tested
// in scenes/privacy.tests.
import error
import server/http { SignedIn }
import server/private_rows { Private }
import ./access { Viewer }
import ./batch { Batch, Inputs }
import ./harvest/grid { Grid }
import ./harvest/scale { Ticket }
import ./routes/batches { BatchReply }
import ./routes/logs { Logs }
import ./routes/tickets { Tickets }
import ./state { State }

pub type Route = batch | tickets
pub data Get { route: Route, farm: Text, batch: Text }

type Outcome = batch(BatchReply) | logs(Logs) | tickets(Tickets) | refused(error.Error)

fn reply_to(state: State, caller: SignedIn<Text>, get: Get) -> Outcome {
  match get.route {
    :batch => :batch(batches.shown_to(state, caller, get.farm, get.batch))
    :tickets => :tickets(tickets.shown_to(state, caller, get.farm, get.batch))
  }
}

fn outcome_of(state: State, caller: SignedIn<Text>, get: Get) -> Outcome {
  reply_to(state, caller, get) catch refusal { :refused(refusal) }
}

// An accepted batch is reopened, and accepted again.
fn with_tickets(found: Batch, tickets: Map<Text, Ticket>) -> Batch {
  claim succeeds
    and result.is_accepted == found.is_accepted
    and identical(result.inputs.tickets, tickets)

  var changed = copy found
  if found.is_accepted { changed.reopen() }
  changed.revise(Inputs { ..found.inputs, tickets })
  if found.is_accepted { changed.accept(changed.revision) }
  changed
}

// Gives a batch any other tickets, and if it's accepted, any other grid.
fn reweigh(edit state: State, weigher: Viewer, id: Str, tickets: Map<Text, Ticket>, other: Grid) {
  changed = with_tickets(batches.find(state, weigher, id), tickets)
  batches.save(edit state, weigher, id, changed)
  if changed.is_accepted {
    state.grids.put(weigher.key(id), Private(weigher.farm(), other))
  }
}

// Whatever `weigher` does to a batch's tickets, a caller who doesn't manage that farm gets the same
// reply or the same refusal as before.
pub fn tickets_change_no_reply(
  edit state: State,
  caller: SignedIn<Text>,
  get: Get,
  weigher: Viewer,
  batch: Str,
  other_tickets: Map<Text, Ticket>,
  other_grid: Grid,
) -> ProofOnly<Bool> fails nothing {
  claim result

  farm = weigher.open(state.farms.get(weigher.farm())) catch _ { return proof_only(true) }
  if farm.people.get(caller.id) is some(:manager) { return proof_only(true) }

  before = outcome_of(state, caller, get)
  reweigh(edit state, weigher, batch, other_tickets, other_grid) catch _ { return proof_only(true) }
  after = outcome_of(state, caller, get)
  prove if get.route is :batch { identical(before, after) }
  proof_only(identical(before, after))
}

fn list_of_logs(state: State, caller: SignedIn<Text>, farm: Str, batch: Str) -> Outcome {
  :logs(logs.shown_to(state, caller, farm, batch) catch refusal { return :refused(refusal) })
}

// The same for the list of any batch's logs, which takes too long to prove along with the others.
pub fn tickets_change_no_list_of_logs(
  edit state: State,
  caller: SignedIn<Text>,
  listed_farm: Str,
  listed_batch: Str,
  weigher: Viewer,
  batch: Str,
  other_tickets: Map<Text, Ticket>,
  other_grid: Grid,
) -> ProofOnly<Bool> fails nothing {
  claim result

  farm = weigher.open(state.farms.get(weigher.farm())) catch _ { return proof_only(true) }
  if farm.people.get(caller.id) is some(:manager) { return proof_only(true) }

  before = list_of_logs(state, caller, listed_farm, listed_batch)
  reweigh(edit state, weigher, batch, other_tickets, other_grid) catch _ { return proof_only(true) }
  after = list_of_logs(state, caller, listed_farm, listed_batch)
  proof_only(identical(before, after))
}

// Proves that reading a batch, its logs or its tickets tells nobody but a manager anything about
// the tickets, whether it's open or accepted. Nothing calls this code. The other routes are tested
// in scenes/privacy.tests.
import error
import server/http { SignedIn }
import server/private_rows { Private }
import ./access { Viewer }
import ./batch { Batch }
import ./batch/inputs { Inputs }
import ./harvest/grid { Grid }
import ./harvest/scale { Ticket }
import ./routes/batches { BatchReply }
import ./routes/logs { Logs }
import ./routes/tickets { Tickets }
import ./state { State }

// The three routes, each of which sends just what its module's `shown_to` returns.
type Route = batch | logs | tickets

// Anyone's request about any batch.
pub data Get { caller: SignedIn<Text>, farm: Text, batch: Text }

type Outcome = batch(BatchReply) | logs(Logs) | tickets(Tickets) | refused(error.Error)

fn reply_to(state: State, route: Route, get: Get) -> Outcome {
  match route {
    :batch => :batch(batches.shown_to(state, get.caller, get.farm, get.batch))
    :logs => :logs(logs.shown_to(state, get.caller, get.farm, get.batch))
    :tickets => :tickets(tickets.shown_to(state, get.caller, get.farm, get.batch))
  }
}

fn outcome_of(state: State, route: Route, get: Get) -> Outcome {
  reply_to(state, route, get) catch refusal { :refused(refusal) }
}

// An accepted batch is reopened, and accepted again.
fn with_tickets(found: Batch, tickets: Map<Text, Ticket>) -> Batch {
  claim succeeds
    and result.is_accepted == found.is_accepted
    and identical(result.inputs.tickets, tickets)

  var changed = copy found
  if found.is_accepted { changed.reopen() }
  changed.revise(Inputs { ..found.inputs, tickets })
  if found.is_accepted { changed.accept(changed.revision) }
  changed
}

// Someone gives one of their farm's batches any other tickets, and if it's accepted, any other
// grid.
pub data Reweighing { weigher: Viewer, batch: Text, tickets: Map<Text, Ticket>, grid: Grid }

fn reweigh(edit state: State, change: Reweighing) {
  Reweighing { weigher, batch, tickets, grid } = change
  changed = with_tickets(batches.find(state, weigher, batch), tickets)
  batches.save(edit state, weigher, batch, changed)
  if changed.is_accepted {
    state.grids.put(weigher.key(batch), Private(weigher.farm(), grid))
  }
}

// Whether a caller who doesn't manage the weigher's farm gets the same reply, or the same refusal,
// after the change as before it.
inline fn goes_unseen(
  edit state: State,
  route: Route,
  get: Get,
  change: Reweighing,
) -> ProofOnly<Bool> fails nothing {
  weigher = change.weigher
  farm = weigher.open(state.farms.get(weigher.farm())) catch _ { return proof_only(true) }
  if farm.people.get(get.caller.id) is some(:manager) { return proof_only(true) }

  before = outcome_of(state, route, get)
  reweigh(edit state, change) catch _ { return proof_only(true) }
  after = outcome_of(state, route, get)
  proof_only(identical(before, after))
}

// Each route has a proof of its own, since one for all three is at the limit of the prover's
// search. A new route needs one too.
pub fn batch_hides_tickets(edit state: State, get: Get, change: Reweighing) -> ProofOnly<Bool>
    fails nothing {
  claim result

  goes_unseen(edit state, :batch, get, change)
}

pub fn list_of_logs_hides_tickets(
  edit state: State,
  get: Get,
  change: Reweighing,
) -> ProofOnly<Bool> fails nothing {
  claim result

  goes_unseen(edit state, :logs, get, change)
}

pub fn list_of_tickets_hides_tickets(
  edit state: State,
  get: Get,
  change: Reweighing,
) -> ProofOnly<Bool> fails nothing {
  claim result

  goes_unseen(edit state, :tickets, get, change)
}

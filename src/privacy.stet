// Proves that reading a batch, its logs or its tickets tells nobody but a manager anything about
// the tickets. Nothing calls this code. The other routes are tested in main.tests.
import error
import server/http { SignedIn }
import ./access { Viewer }
import ./harvest/scale { Ticket }
import ./routes/batches { BatchReply }
import ./routes/logs { Logs }
import ./routes/tickets { Tickets }
import ./state { State }

pub type Route = batch | tickets
pub data Get { route: Route, farm: Text, batch: Text }

type Outcome = batch(BatchReply) | logs(Logs) | tickets(Tickets) | refused(error.Error)

fn reply_to(state: State, caller: SignedIn<Text>, get: Get) -> Outcome {
  match get.route {
    :batch => :batch(batches.shown_to(state, caller, get.farm, get.batch))
    :tickets => :tickets(tickets.shown_to(state, caller, get.farm, get.batch))
  }
}

fn outcome_of(state: State, caller: SignedIn<Text>, get: Get) -> Outcome {
  reply_to(state, caller, get) catch refusal { :refused(refusal) }
}

// Whatever `weigher` does to a batch's tickets, a caller who doesn't manage that farm gets the same
// reply or the same refusal as before.
pub fn tickets_change_no_reply(
  edit state: State,
  caller: SignedIn<Text>,
  get: Get,
  weigher: Viewer,
  batch: Str,
  other_tickets: Map<Text, Ticket>,
) -> ProofOnly<Bool> fails nothing {
  claim result

  farm = weigher.open(state.farms.get(weigher.farm())) catch _ { return proof_only(true) }
  if farm.people.get(caller.id) is some(:manager) { return proof_only(true) }

  before = outcome_of(state, caller, get)
  _ = batches.revise(edit state, weigher, batch, inputs => {
    inputs.tickets = other_tickets
  }) catch _ {
    return proof_only(true)
  }

  after = outcome_of(state, caller, get)
  prove if get.route is :batch { identical(before, after) }
  proof_only(identical(before, after))
}

fn list_of_logs(state: State, caller: SignedIn<Text>, farm: Str, batch: Str) -> Outcome {
  :logs(logs.shown_to(state, caller, farm, batch) catch refusal { return :refused(refusal) })
}

// The same for the list of any batch's logs, which takes too long to prove along with the others.
pub fn tickets_change_no_list_of_logs(
  edit state: State,
  caller: SignedIn<Text>,
  listed_farm: Str,
  listed_batch: Str,
  weigher: Viewer,
  batch: Str,
  other_tickets: Map<Text, Ticket>,
) -> ProofOnly<Bool> fails nothing {
  claim result

  farm = weigher.open(state.farms.get(weigher.farm())) catch _ { return proof_only(true) }
  if farm.people.get(caller.id) is some(:manager) { return proof_only(true) }

  before = list_of_logs(state, caller, listed_farm, listed_batch)
  _ = batches.revise(edit state, weigher, batch, inputs => {
    inputs.tickets = other_tickets
  }) catch _ {
    return proof_only(true)
  }

  after = list_of_logs(state, caller, listed_farm, listed_batch)
  proof_only(identical(before, after))
}

// The truck scale's tickets for a batch.
import error
import json { Json }
import server/http { Request, Response, SignedIn }
import server/verbs { Verbs }
import /src/access
import /src/farm { Name }
import /src/harvest/scale { Moisture, NetKilograms, Span, Ticket }
import /src/refusals
import /src/state { database, State }
import ./batches

pub fn add_routes(edit router: http.Router<Text>) {
  router.with_errors(refusals.with_values_filled_in, group => {
    group.write("PUT /farms/:farm/batches/:batch/tickets/:number", put)
  })

  router.write("DELETE /farms/:farm/batches/:batch/tickets/:number", remove)
  router.read("GET /farms/:farm/batches/:batch/tickets", list)
}

data Weighed is Json {
  net_kg: NetKilograms,
  moisture_percent: Moisture,
  machine: Name? = none,
  from: Moment? = none,
  to: Moment? = none,
}

fn Weighed.span(self) -> Span? {
  match (@machine, @from, @to) {
    (none, none, none) => none
    (some(machine), some(from), some(to)) if from < to => Span { machine, from, to }
    (some(_), some(_), some(_)) => fail error.bad_request("from has to be before to")
    else => fail error.bad_request("a ticket has all of machine, from and to, or none of them")
  }
}

pub data TicketReply {
  number: Text,
  net_kg: Int,
  moisture_percent: Moisture,
  machine: Text?,
  from: Moment?,
  to: Moment?,
}

pub TicketReply is Json { writes_null = true }

pub data Tickets is Json { items: List<TicketReply>, net_kg: Int, standard_kg: Int }

fn reply(number: Str, ticket: Ticket) -> TicketReply {
  Ticket { net_kg, moisture_percent, span } = ticket
  TicketReply {
    number,
    net_kg,
    moisture_percent,
    machine: span?.machine,
    from: span?.from,
    to: span?.to,
  }
}

// A ticket goes by the number that's printed on it, so entering it again corrects it.
fn put(
  caller: SignedIn<Text>,
  request: Request,
  farm: Str,
  batch: Str,
  number: Name,
  sent: Weighed,
) -> Response {
  ticket = Ticket {
    net_kg: sent.net_kg,
    moisture_percent: sent.moisture_percent,
    span: sent.span(),
  }

  database.write(request, caller, (state, tx) => {
    viewer = access.writer_for(state, tx, farm, :manage)
    _ = batches.revise(edit state, viewer, batch, inputs => inputs.put_ticket(number, ticket))
    http.json_of(200, reply(number, ticket))
  })
}

fn remove(
  caller: SignedIn<Text>,
  request: Request,
  farm: Str,
  batch: Str,
  number: Str,
) -> Response {
  database.write(request, caller, (state, tx) => {
    viewer = access.writer_for(state, tx, farm, :manage)
    _ = batches.revise(edit state, viewer, batch, inputs => {
      if not inputs.tickets.has(number) { fail error.not_found() }
      inputs.tickets.retain((other, _) => other != number)
    })

    http.empty(204)
  })
}

fn list(caller: SignedIn<Text>, request: Request, farm: Str, batch: Str) -> Tickets {
  database.read(request, state => shown_to(state, caller, farm, batch))
}

// This is apart from its handler so that privacy.stet can prove that it hides the tickets. So the
// handler mustn't add anything to it.
pub fn shown_to(state: State, caller: SignedIn<Text>, farm: Str, batch: Str) -> Tickets {
  inputs = batches.find(state, access.viewer_for(state, caller, farm, :manage), batch).inputs
  items = inputs.tickets.map((number, ticket) => reply(number, ticket))
  Tickets { items, net_kg: inputs.net_kg(), standard_kg: inputs.standard_kg() }
}

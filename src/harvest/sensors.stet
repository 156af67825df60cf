// Works out how far each machine's sensor is off, from the loads that it cut alone.
//
// The factors here are floats, which the preview shows, the grid uses and the refusals go by.
// shares.stet works them out again exactly, since a float's error could give a kilogram to the
// wrong log. So a change to a factor here needs the same change there, and in both slow models.
import /src/spelling
import ./cleaning { Reading }
import ./grain { Logged }
import ./scale { Ticket }

// A span, with what the scale and the sensor each made of it. `number` is its first ticket's.
pub data WeighedSpan {
  from: Moment,
  to: Moment,
  number: Text,
  net_kg: Int,
  logged: Logged = Logged {},
  seconds_lost: Int = 0,
}

// `runs` are the positions of its logs. Its spans are in time order.
pub data Machine {
  name: Text,
  runs: List<Int> = [],
  spans: List<WeighedSpan> = [],
  logged: Logged = Logged {},
  factor: F64? = none,
}

// `names` has each run's machine. No two of the tickets' spans may clash. Machines come in the
// order of their first runs, and then of their first tickets.
pub fn calibrate(names: [Text], tickets: Map<Text, Ticket>, readings: [Reading]) -> List<Machine> {
  var machines = machines_in(names, tickets)
  owners = owners_of(names.size, machines)
  for reading in readings {
    edit machine = machines[owners[reading.run]]
    machine.count_grain_of(reading)
    if reading.step.seconds_lost > 0 { machine.count_lost_before(reading) }
  }

  shared = shared_factor(machines, tickets.values().sum(ticket => ticket.net_kg))
  for edit machine in machines {
    machine.factor = if machine.spans.is_empty() { shared } else { machine.own_factor() }
  }

  machines
}

fn machines_in(names: [Text], tickets: Map<Text, Ticket>) -> List<Machine> {
  var by_name = Map<Text, Machine>()
  for run, name in names {
    by_name.get_or_insert(spelling.key_of(name), Machine { name }).runs.push(run)
  }

  for number, ticket in tickets {
    span = ticket.span else continue
    edit machine =
      by_name.get_or_insert(spelling.key_of(span.machine), Machine { name: span.machine })
    machine.weigh(WeighedSpan { from: span.from, to: span.to, number, net_kg: ticket.net_kg })
  }

  by_name.values()
}

// Returns the position of each run's machine.
pub fn owners_of(runs: Size, machines: [Machine]) -> List<Int> {
  var owners = List.filled(runs, 0)
  for at, machine in machines {
    for run in machine.runs { owners[run] = at }
  }

  owners
}

// Spans don't clash, so two that begin together are the same span.
fn Machine.weigh(edit self, take load: WeighedSpan) {
  at = @spans.partition_point(span => span.from < load.from)
  if at < @spans.size and @spans[at].from == load.from {
    @spans[at].net_kg += load.net_kg
  } else {
    @spans.insert(at, load)
  }
}

// Returns the position of the span that holds this reading.
pub fn Machine.find_span(self, reading: Reading) -> Int? {
  time = Moment.from_seconds(reading.step.second)
  at = @spans.partition_point(span => span.to <= time)
  if at < @spans.size and @spans[at].from <= time { at } else { none }
}

fn Machine.count_grain_of(edit self, reading: Reading) {
  @logged.add(reading)
  if @find_span(reading) is some(at) { @spans[at].logged.add(reading) }
}

// A span's last grain reaches the sensor a delay after its end, so the seconds until then count
// too, even if they're also in the next span.
fn Machine.count_lost_before(edit self, reading: Reading) {
  ends = Moment.from_seconds(reading.step.second)
  (begins, delay) = (ends - reading.step.seconds_lost * 1s, reading.delay * 1s)
  first = @spans.partition_point(span => span.to + delay <= begins)
  for edit span in @spans[first..] {
    if span.from >= ends { break }
    span.seconds_lost += whole_seconds_in(max(span.from, begins), min(span.to + delay, ends))
  }
}

// Counts those at or after `from`, and before `to`.
fn whole_seconds_in(from: Moment, to: Moment) -> Int { (to.round_up(1s) - from.round_up(1s)) / 1s }

fn WeighedSpan.is_empty(self) -> Bool { @logged.kg == 0.0 }

// The grain of a lost second was weighed but not logged, which raises the factor. Up to 2% may be.
fn WeighedSpan.is_broken(self) -> Bool { @seconds_lost * 1s * 50 > @to - @from }

// For a machine with spans. It goes by net weights, since a sensor weighs the grain wet.
// `shares.by_own_factors` has to agree with it.
fn Machine.own_factor(self) -> F64? {
  if @spans.any(span => span.is_empty()) { return none }
  F64(@spans.sum(span => span.net_kg)) / @spans.sum(span => span.logged.kg)
}

// The machines without spans share the weight that the others don't account for.
// `shares.Weights.share_the_rest` has to agree with it.
fn shared_factor(machines: [Machine], net_kg: Int) -> F64? {
  var left_kg = F64(net_kg), logged_kg = 0.0
  for machine in machines {
    if machine.spans.is_empty() {
      logged_kg += machine.logged.kg
    } else {
      left_kg -= machine.logged.kg * try machine.own_factor()
    }
  }

  if logged_kg > 0.0 { left_kg / logged_kg } else { none }
}

// Each holds what the manager needs to find the fault: a ticket's number, or a machine's name.
pub type Refusal = empty_span(Text) | broken_span(Text) | bad_factor(Text)

// Flows such as 24.1 don't add up exactly in floats, which mustn't tip a factor of just 0.5 or 2
// out.
const float_error = 1.0e-10

fn is_plausible(factor: F64) -> Bool { 0.5 - float_error <= factor <= 2.0 + float_error }

// Returns what to multiply each run's grain by. A run that isn't listed stays as it was logged,
// since no machine has a span, or its own logged no grain.
pub fn corrections(machines: [Machine]) -> Map<Int, F64> {
  spec has_span = machines.any(machine => not machine.spans.is_empty())
  spec has_empty_span = machines.any(machine => machine.spans.any(span => span.logged.kg == 0.0))
  spec has_broken_span = machines.any(
    machine => machine.spans.any(span => span.seconds_lost * 1s * 50 > span.to - span.from)
  )
  spec has_bad_factor = machines.any(
    machine => machine.factor is some(factor) and not (0.5 - 1.0e-10 <= factor <= 2.0 + 1.0e-10)
  )
  claim fails == (has_empty_span or has_broken_span or (has_span and has_bad_factor))
  claim (fails Refusal.broken_span(_)) == (has_broken_span and not has_empty_span)
  claim if not has_span { succeeds and result.is_empty() }

  var factors = Map<Int, F64>()
  if machines.all(machine => machine.spans.is_empty()) { return factors }
  for machine in machines {
    if machine.spans.first_where(span => span.is_empty()) is some(empty) {
      fail Refusal.empty_span(empty.number)
    }
  }

  for machine in machines {
    if machine.spans.first_where(span => span.is_broken()) is some(broken) {
      fail Refusal.broken_span(broken.number)
    }
  }

  for machine in machines {
    factor = machine.factor else continue
    if not is_plausible(factor) { fail Refusal.bad_factor(machine.name) }
    for run in machine.runs { factors[run] = factor }
  }

  factors
}

// Shares the weighed grain among a batch's logs. The arithmetic is exact, since in floats two logs
// that tie would differ in their last digits, and the wrong one could get the kilogram.
import big { Nat }
import ./cleaning { Reading }
import ./scale { Ticket }
import ./sensors { Machine }

// Returns each run's share of the tickets' net weight, given what `sensors.calibrate` takes. There
// are no shares without a ticket or any logged grain, or if the factors are refused.
pub fn of_runs(names: [Text], tickets: Map<Text, Ticket>, readings: [Reading]) -> List<Int>? {
  claim if result is some(shares) {
    shares.size == names.size
      and shares.sum() == tickets.values().sum(ticket => ticket.net_kg)
      and every kg in shares { kg >= 0 }
  }

  if tickets.is_empty() { return none }
  machines = sensors.calibrate(names, tickets, readings)
  _ = sensors.corrections(machines) catch _ { return none }
  net_kg = tickets.values().sum(ticket => ticket.net_kg)
  split(net_kg, corrected(logged_by_run(names.size, machines, readings), machines, net_kg))
}

fn nat(number: Int) -> Nat { Nat.from_u64(u64(number)) }

fn sum_of(numbers: [Nat]) -> Nat {
  claim result.value() == numbers.sum(number => number.value())

  var total = Nat.zero()
  for number in numbers { total = total.add(number) }
  total
}

// A run's grain, and the part of it that's in its machine's spans.
data Logged { all: Nat, in_spans: Nat }

// A flow as its log wrote it, in digits and a power of ten. So 24.1 is (241, -1).
fn digits_of(flow: F64) -> (Int, Int) { flow.decimal_digits() else panic("flows are bounded") }

// The grain is counted in units of the finest decimal place that any flow has.
fn logged_by_run(runs: Size, machines: [Machine], readings: [Reading]) -> List<Logged> {
  claim result.size == runs

  powers = readings.filter_map(reading => reading.step.flow_kg_s.map(flow => digits_of(flow).1))
  finest = powers.min() else 0
  owners = sensors.owners_of(runs, machines)
  var logged = List.filled(runs, Logged { all: Nat.zero(), in_spans: Nat.zero() })
  for reading in readings {
    (digits, power) = digits_of(reading.step.flow_kg_s else continue)
    grain = nat(digits * reading.step.seconds).mul(nat(10).pow(power - finest))
    edit run = logged[reading.run]
    run.all = run.all.add(grain)
    if machines[owners[reading.run]].find_span(reading) is not none {
      run.in_spans = run.in_spans.add(grain)
    }
  }

  logged
}

// Returns numbers in proportion to each run's grain times its machine's factor. These are the
// factors of `sensors.calibrate`, multiplied by all their denominators to make them whole.
fn corrected(logged: [Logged], machines: [Machine], net_kg: Int) -> List<Nat> {
  claim result.size == logged.size

  weighed = machines.filter(machine => not machine.spans.is_empty())
  in_spans = weighed.map(machine => sum_of(machine.runs.map(run => logged[run].in_spans)))
  var common = nat(1)
  for grain in in_spans { common = common.mul(grain) }

  var weights = List.filled(logged.size, Nat.zero())
  for at, machine in weighed {
    others = common.div_rem(in_spans[at]) else panic("an empty span is refused")
    factor = others.quotient.mul(nat(machine.spans.sum(span => span.net_kg)))
    for run in machine.runs { weights[run] = logged[run].all.mul(factor) }
  }

  rest = machines.filter(machine => machine.spans.is_empty()).flat_map(machine => machine.runs)
  rest_logged = sum_of(rest.map(run => logged[run].all))
  if rest_logged.is_zero() { return weights }

  // The factors were checked in floats. If the rest logged less than a float's error, that can pass
  // though no weight is left for them.
  left = common.mul(nat(net_kg)).checked_sub(sum_of(weights)) else Nat.zero()
  for edit weight in weights { weight = weight.mul(rest_logged) }
  for run in rest { weights[run] = logged[run].all.mul(left) }
  weights
}

// Each share is rounded down, and the kilograms left over go to those that lost the most, or in a
// tie to the earlier. It's `decimal.split_by_weights`, for weights of any size.
fn split(total_kg: Size, weights: [Nat]) -> List<Int>? {
  claim (result is none) == (weights.sum(weight => weight.value()) == 0)
  claim if result is some(shares) {
    shares.size == weights.size and shares.sum() == total_kg and every kg in shares { kg >= 0 }
  }

  whole = sum_of(weights)
  if whole.is_zero() { return none }

  var shares = List<Int>(), lost = List<Nat>()
  for at, weight in weights {
    // What's been shared out and what's been lost make up what's due so far.
    invariant shares.sum() * whole.value() + lost.sum(part => part.value())
      == total_kg * weights[..at].sum(earlier => earlier.value())

    // No share loses more than a kilogram.
    invariant 0 <= lost.sum(part => part.value()) <= at * whole.value()

    due = weight.mul(nat(total_kg)).div_rem(whole) else panic("the whole isn't zero")
    shares.push(Int(due.quotient.to_u64() else panic("no share is over the total")))
    lost.push(due.remainder)
  }

  var by_loss = List.filled_by(weights.size, at => at)
  by_loss.sort_with((a, b) => lost[a].compare(lost[b]) > 0)
  left_kg = total_kg - shares.sum()

  // So there are always enough shares to take what's left over, one each.
  prove 0 <= left_kg <= by_loss.size
  for given, at in by_loss[..left_kg] {
    invariant shares.sum() == total_kg - left_kg + given

    shares[at] += 1
  }

  shares
}

// Shares the weighed grain among a batch's logs. The arithmetic is exact, since in floats two logs
// that tie would differ in their last digits, and the wrong one could get the kilogram. So this
// module adds up the grain of grain.stet, and works out the factors of sensors.stet, a second time.
// A change to either of those needs the same change here.
import big { Nat }
import ./cleaning { Reading }
import ./scale { Ticket }
import ./sensors { Machine }

// Returns each run's share of the tickets' net weight, given what `sensors.calibrate` takes. There
// are no shares without a ticket or any logged grain, or if the factors are refused.
pub fn of_runs(names: [Text], tickets: Map<Text, Ticket>, readings: [Reading]) -> List<Int>? {
  claim if result is some(shares) {
    shares.size == names.size
      and shares.sum() == tickets.values().sum(ticket => ticket.net_kg)
      and every kg in shares { kg >= 0 }
  }

  if tickets.is_empty() { return none }

  // The factors in floats decide whether the batch is refused, just as they do on accepting it.
  machines = sensors.calibrate(names, tickets, readings)
  _ = sensors.corrections(machines) catch _ { return none }

  net_kg = tickets.values().sum(ticket => ticket.net_kg)
  split(net_kg, corrected(exact_grain(names.size, machines, readings), machines, net_kg))
}

fn nat(number: Int) -> Nat { Nat.from_u64(u64(number)) }

fn sum_of(numbers: [Nat]) -> Nat {
  claim result.value() == numbers.sum(number => number.value())

  var total = Nat.zero()
  for number in numbers { total = total.add(number) }
  total
}

fn product_of(numbers: [Nat]) -> Nat {
  var product = nat(1)
  for number in numbers { product = product.mul(number) }
  product
}

// A run's grain, and the part of it that's in its machine's spans.
data ExactGrain { all: Nat, in_spans: Nat }

// A flow as its log wrote it, in digits and a power of ten. So 24.1 is (241, -1).
fn digits_of(flow: F64) -> (Int, Int) { flow.decimal_digits() else panic("flows are bounded") }

// This is `grain.logged_by_run`, in units of the finest decimal place that any flow has.
fn exact_grain(runs: Size, machines: [Machine], readings: [Reading]) -> List<ExactGrain> {
  claim result.size == runs

  powers = readings.filter_map(reading => reading.step.flow_kg_s.map(flow => digits_of(flow).1))
  finest = powers.min() else 0
  owners = sensors.owners_of(runs, machines)
  var logged = List.filled(runs, ExactGrain { all: Nat.zero(), in_spans: Nat.zero() })
  for reading in readings {
    (digits, power) = digits_of(reading.step.flow_kg_s else continue)
    grain = nat(digits * reading.step.seconds).mul(nat(10).pow(power - finest))
    edit run = logged[reading.run]
    run.all = run.all.add(grain)
    if machines[owners[reading.run]].find_span(reading) is not none {
      run.in_spans = run.in_spans.add(grain)
    }
  }

  logged
}

// Each run's grain times its machine's factor, in kilograms. They're fractions with one
// denominator, so the numerators are in the same proportions as the weights.
data Weights { numerators: List<Nat>, denominator: Nat }

// Returns whole numbers in proportion to each run's grain times its machine's factor.
fn corrected(logged: [ExactGrain], machines: [Machine], net_kg: Int) -> List<Nat> {
  claim result.size == logged.size

  with_spans = machines.filter(machine => not machine.spans.is_empty())
  without_spans = machines.filter(machine => machine.spans.is_empty())
  var weights = by_own_factors(logged, with_spans)
  weights.share_the_rest(logged, without_spans.flat_map(machine => machine.runs), net_kg)
  weights.numerators
}

// This is `sensors.Machine.own_factor`, for machines that have spans. Other runs get 0.
fn by_own_factors(logged: [ExactGrain], machines: [Machine]) -> Weights {
  claim result.numerators.size == logged.size

  // A factor is the spans' weight over their grain, so each machine's grain in spans divides this.
  in_spans = machines.map(machine => sum_of(machine.runs.map(run => logged[run].in_spans)))
  denominator = product_of(in_spans)

  var numerators = List.filled(logged.size, Nat.zero())
  for at, machine in machines {
    spans_kg = nat(machine.spans.sum(span => span.net_kg))
    division = denominator.div_rem(in_spans[at]) else panic("an empty span is refused")
    factor_numerator = division.quotient.mul(spans_kg)
    for run in machine.runs { numerators[run] = logged[run].all.mul(factor_numerator) }
  }

  Weights { numerators, denominator }
}

// This is `sensors.shared_factor`. The runs of the machines without spans share what's left of
// `net_kg`, in proportion to their grain.
fn Weights.share_the_rest(edit self, logged: [ExactGrain], runs: [Int], net_kg: Int) {
  claim @numerators.size == old @numerators.size

  their_grain = sum_of(runs.map(run => logged[run].all))
  if their_grain.is_zero() { return }

  // The factors were checked in floats. If these runs logged less than a float's error, that can
  // pass though no weight is left for them.
  whole_batch = nat(net_kg).mul(@denominator)
  unclaimed = whole_batch.checked_sub(sum_of(@numerators)) else Nat.zero()

  // Their factor is the unclaimed weight over their grain, so that joins the denominator.
  @denominator = @denominator.mul(their_grain)
  for edit numerator in @numerators { numerator = numerator.mul(their_grain) }
  for run in runs { @numerators[run] = logged[run].all.mul(unclaimed) }
}

// Each share is rounded down, and the kilograms left over go to those that lost the most, or in a
// tie to the earlier. It's `decimal.split_by_weights`, for weights of any size.
fn split(total_kg: Size, weights: [Nat]) -> List<Int>? {
  claim (result is none) == (weights.sum(weight => weight.value()) == 0)
  claim if result is some(shares) {
    shares.size == weights.size and shares.sum() == total_kg and every kg in shares { kg >= 0 }
  }

  whole = sum_of(weights)
  if whole.is_zero() { return none }

  var shares = List<Int>(), lost = List<Nat>()
  for at, weight in weights {
    // What's been shared out and what's been lost make up what's due so far.
    invariant shares.sum() * whole.value() + lost.sum(part => part.value())
      == total_kg * weights[..at].sum(earlier => earlier.value())

    // No share loses more than a kilogram.
    invariant 0 <= lost.sum(part => part.value()) <= at * whole.value()

    due = weight.mul(nat(total_kg)).div_rem(whole) else panic("the whole isn't zero")
    shares.push(Int(due.quotient.to_u64() else panic("no share is over the total")))
    lost.push(due.remainder)
  }

  var by_loss = List.filled_by(weights.size, at => at)
  by_loss.sort_with((a, b) => lost[a].compare(lost[b]) > 0)
  left_kg = total_kg - shares.sum()

  // So there are always enough shares to take what's left over, one each.
  prove 0 <= left_kg <= by_loss.size
  for given, at in by_loss[..left_kg] {
    invariant shares.sum() == total_kg - left_kg + given

    shares[at] += 1
  }

  shares
}

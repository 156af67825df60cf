import big { Integer }
import decimal
import random
import ./cleaning { Filters, Run }
import ./drive { one_pass }
import ./log_file { Flow, Sample }
import ./scale { Span }
import ./track { DelaySeconds }

// Small weights tie often.
test "splitting agrees with the library's, however large the weights are" (
  total_kg: u32,
  draws: List<u8>,
  bits: u8,
) {
  weights = draws.map(draw => Int(draw) % 7)
  expect split(total_kg, weights.map(weight => nat(weight).shl(bits)))
    == decimal.split_by_weights(total_kg, weights)
}

test "the slightest difference breaks a tie" {
  huge = nat(1).shl(300)
  expect split(3, [huge, huge]) == some([2, 1])
  expect split(3, [huge, huge.add(nat(1))]) == some([1, 2])
}

fn at_second(second: Int) -> Moment { Moment.from_seconds(1_785_000_000 + second) }

// A log of 61 rows that all have this flow. The last ten readings have none, for the delay.
fn steady_run(flow_kg_s: Flow, start_second: Int = 0) -> Run {
  run = one_pass(4.0, start_second, 1.0).run()
  Run { ..run, samples: run.samples.map(sample => Sample { ..sample, flow_kg_s }) }
}

fn mixed(net_kg: Int) -> Ticket { Ticket { net_kg, moisture_percent: 14 } }

fn alone(net_kg: Int, machine: Str, from: Int, to: Int) -> Ticket {
  Ticket { ..mixed(net_kg), span: Span { machine, from: at_second(from), to: at_second(to) } }
}

data Harvest { names: List<Text>, runs: List<Run>, tickets: List<Ticket> }

fn Harvest.shares(self) -> List<Int>? {
  numbered = Map.of_pairs(List.filled_by(@tickets.size, at => ("T{at}", @tickets[at])))
  of_runs(@names, numbered, cleaning.unjudged(@runs, drive.field()))
}

test "a tie goes to the earlier log, though floats can't hold the flows" {
  // The flows are as 1 to 3, so the exact shares end in a half.
  (small, large) = each((0.1, 0.3), (0.7, 2.1), (8.1, 24.3), (1.0e-320, 3.0e-320))
  rising = Harvest {
    names: ["red", "green"],
    runs: [steady_run(small), steady_run(large)],
    tickets: [mixed(1002)],
  }

  expect rising.shares() == some([251, 751])
  expect Harvest { ..rising, runs: rising.runs.reversed() }.shares() == some([752, 250])
}

test "no share is negative when only a float's error leaves a machine any weight" {
  // Green's logs come to a trace over 1,836 kg. In floats it's a trace under, and Red's factor
  // is 1.
  harvest = Harvest {
    names: ["red", "green", "green"],
    runs: [steady_run(4.5e-15), steady_run(35.0), steady_run(1.0e-20, 100)],
    tickets: [alone(720, "green", 10, 30), mixed(1116)],
  }

  expect harvest.shares() == some([0, 1836, 0])
}

// Rows that a log lacks, one after another.
data Loss { from: LostRow, rows: LostRows }
type LostRow = Int where 1 <= it <= 420
type LostRows = Int where 1 <= it <= 40

test "whatever rows a log loses, its share is withheld or is at most a little too large" (
  first: Loss,
  others: List<Loss>,
  delay: DelaySeconds,
) {
  var combine = drive.Combine(0.0, 0.0)
  combine.cut(500, 1.0)
  whole = Run { ..combine.run(), delay }
  var holed = copy whole
  for loss in [first] + others {
    holed.samples.retain(row => not (0s <= row.time - at_second(loss.from) < loss.rows * 1s))
  }

  // Both sensors are right, and each machine cut 8,000 kg.
  tickets = [alone(4800, "green", 30, 330), mixed(11_200)]
  harvest = Harvest { names: ["red", "green"], runs: [whole, holed], tickets }
  shares = harvest.shares() else return

  // The span may lose 6 s, and the 6 s whose grain arrived then, and 4 s at the edge of each.
  expect shares[1] * (300 - 20) <= 8000 * 300
}

const machine_names: List<Text> = ["red", "green", "blue"]

// Few flows and round weights make ties common. Some logs have gaps, or no grain, and some fall
// silent, with or without grain on either side. A span may be shared, cross from one log to the
// next or miss them all, and a factor may be out of bounds.
fn any_harvest(edit rng: random.Rng) -> Harvest {
  flows: List<Flow> = [0.0, 8.1, 16.2, 16.2, 20.0, 20.25, 24.3]
  var names = List<Text>(), runs = List<Run>(), tickets = List<Ticket>()
  for at in 0..rng.below(6) {
    var run = steady_run(flows[rng.below(flows.size)], 70 * at)
    if rng.below(4) == 0 { run.samples.retain(_ => rng.below(9) > 0) }
    if rng.below(3) == 0 {
      gap = 1 + rng.below(run.samples.size - 9)
      run.samples.remove_range(gap, gap + 4 + rng.below(4))
      for edit row in run.samples[gap - 1..=gap] {
        if rng.below(2) == 0 { row.flow_kg_s = 0.0 }
      }
    }

    name = machine_names[rng.below(3)]
    names.push(if rng.below(2) == 0 { name } else { " {name.upper_ascii()}" })
    runs.push(run)
    for _ in 0..rng.below(4) - 1 {
      owner = if rng.below(15) == 0 { machine_names[rng.below(3)] } else { name }
      tickets.push(alone(50 * (5 + rng.below(4)), owner, 70 * at + 30, 70 * at + 75))
    }

    if rng.below(5) > 0 { tickets.push(mixed(600 + rng.below(600))) }
  }

  Harvest { names, runs, tickets }
}

// What follows is a slow model in fractions, of the rules in README.md and NOTES.md. It's kept
// apart from the code that it checks.
data Fraction { top: Integer, bottom: Integer }

fn fraction(top: Int, bottom: Int = 1) -> Fraction {
  Fraction { top: Integer.from_int(top), bottom: Integer.from_int(bottom) }
}

fn Fraction.times(self, other: Fraction) -> Fraction {
  Fraction { top: @top.mul(other.top), bottom: @bottom.mul(other.bottom) }
}

fn Fraction.over(self, other: Fraction) -> Fraction {
  @times(Fraction { top: other.bottom, bottom: other.top })
}

fn Fraction.plus(self, other: Fraction) -> Fraction {
  Fraction {
    top: @top.mul(other.bottom).add(other.top.mul(@bottom)),
    bottom: @bottom.mul(other.bottom),
  }
}

fn Fraction.minus(self, other: Fraction) -> Fraction { @plus(other.times(fraction(-1))) }
fn Fraction.is_over(self, other: Fraction) -> Bool { @minus(other).top.sign() > 0 }

fn Fraction.floor(self) -> Int {
  @top.div_rem_floor(@bottom)?.quotient.to_int() else panic("it's a weight")
}

fn Harvest.machine_of(self, run: Int) -> Text { @names[run].trim().lower_ascii() }

// In hundredths of a kilogram, which hold these flows exactly.
fn hundredths(readings: [Reading]) -> Int {
  kgs = readings.filter_map(reading => reading.step.grain_kg())
  kgs.sum(kg => (kg * 100.0).round().to_int() else panic("it's a weight"))
}

fn Harvest.is_broken(self, span: Span) -> Bool {
  var lost = 0
  for at, run in @runs {
    if @machine_of(at) != span.machine { continue }
    for row in 1..run.samples.size {
      (a, b) = (run.samples[row - 1], run.samples[row])
      if b.second() - a.second() <= 5 or a.flow_kg_s + b.flow_kg_s == 0.0 { continue }
      for second in a.second() + 1..b.second() {
        if span.from <= Moment.from_seconds(second) < span.to + run.delay * 1s { lost += 1 }
      }
    }
  }

  100 * lost * 1s > 2 * (span.to - span.from)
}

// Returns none if the batch would be refused. A machine that logged no grain may have no factor.
fn Harvest.factors(self, readings: [Reading]) -> Map<Text, Fraction>? {
  var factors = Map<Text, Fraction>(), rest = List<Text>(), rest_logged = 0
  var left = fraction(@tickets.sum(ticket => ticket.net_kg))
  for name in machine_names {
    own = readings.filter(reading => @machine_of(reading.run) == name)
    loads = @tickets.filter(ticket => ticket.span?.machine == name)
    in_spans = Set.of(loads.filter_map(load => load.span)).map(span => {
      hundredths(own.filter(it => span.from <= Moment.from_seconds(it.step.second) < span.to))
    })

    if in_spans.has(0) { return none }
    if loads.filter_map(load => load.span).any(span => @is_broken(span)) { return none }
    if loads.is_empty() {
      rest.push(name)
      rest_logged += hundredths(own)
    } else {
      factors[name] = fraction(100 * loads.sum(load => load.net_kg), in_spans.sum())
      left = left.minus(factors[name].times(fraction(hundredths(own), 100)))
    }
  }

  if factors.is_empty() { return Map.of(machine_names, name => (name, fraction(1))) }
  if rest_logged > 0 {
    for name in rest { factors[name] = left.over(fraction(rest_logged, 100)) }
  }

  if factors.any((_, it) => it.is_over(fraction(2)) or fraction(1, 2).is_over(it)) { return none }
  factors
}

fn Harvest.model_shares(self) -> List<Int>? {
  readings = cleaning.clean(@runs, drive.field(), Filters {})
  if @tickets.is_empty() or hundredths(readings) == 0 { return none }
  factors = try @factors(readings)
  weights = List.filled_by(@runs.size, run => {
    logged = fraction(hundredths(readings.filter(reading => reading.run == run)))
    if logged.top.is_zero() { logged } else { logged.times(factors[@machine_of(run)]) }
  })

  var whole = fraction(0)
  for weight in weights { whole = whole.plus(weight) }
  net_kg = @tickets.sum(ticket => ticket.net_kg)
  exact = weights.map(weight => fraction(net_kg).times(weight).over(whole))
  lost = exact.map(kg => kg.minus(fraction(kg.floor())))
  left_over = net_kg - exact.sum(kg => kg.floor())
  List.filled_by(exact.size, run => {
    ahead = lost.count(other => other.is_over(lost[run]))
      + lost[..run].count(earlier => earlier.minus(lost[run]).top.is_zero())
    exact[run].floor() + if ahead < left_over { 1 } else { 0 }
  })
}

test "the shares agree with a slow model" (seed: u64) {
  var rng = random.new(seed)
  for _ in 0..5 {
    harvest = any_harvest(edit rng)
    expect harvest.shares() == harvest.model_shares()
  }
}

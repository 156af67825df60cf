import random
import ./cleaning { Filters, Run }
import ./drive { one_pass }
import ./scale { Span }

// The first three are one machine. No log names the last.
const spellings: List<Text> = ["red", "Red", " RED ", "green", "GREEN", "blue", "gren"]
const machine_of = [0, 0, 0, 1, 1, 2, 3]

// A log's or a span's machine is a position in `spellings`.
data Harvest {
  logs: List<Int>,
  runs: List<Run>,
  readings: List<Reading>,
  tickets: Map<Text, Ticket>,
}

fn at_half_second(halves: Int) -> Moment { Moment.from_ms(1_785_000_000_000 + 500 * halves) }

// Logs come in any order, with gaps, silences, bare ground and any delay. Spans come in any order
// too, and may be shared, meet end to end, cross from one log to the next, or miss them all.
fn any_harvest(edit rng: random.Rng) -> Harvest {
  var logs = List<Int>(), runs = List<Run>(), starts: List<Int> = [0, 61, 122, 183]
  rng.shuffle(edit starts)
  for start in starts[..rng.below(5)] {
    var combine = drive.Combine(20.0 * F64(runs.size), 0.0)
    combine.start_second = start
    for _ in 0..5 {
      combine.cut(10, if rng.below(5) == 0 { 0.0 } else { 3.0 * rng.float() })
    }

    logs.push(rng.below(6))
    var run = Run { ..combine.run(), samples: combine.samples().filter(_ => rng.below(9) > 0) }
    for _ in 0..rng.below(3) {
      gap = rng.below(run.samples.size - 12)
      run.samples.remove_range(gap, gap + rng.below(12))
    }

    if rng.below(2) == 0 { run.delay = rng.below(61) }
    runs.push(run)
  }

  var cuts = List.filled_by(6, at => 80 * at + rng.below(80)), tickets = Map<Text, Ticket>()
  for number in 0..rng.below(7) {
    (which, machine) = (
      rng.below(5),
      if logs.is_empty() or rng.below(9) == 0 { rng.below(7) } else { logs[rng.below(logs.size)] },
    )
    span = Span {
      machine: spellings[machine],
      from: at_half_second(cuts[which]),
      to: at_half_second(cuts[which + 1]),
    }

    tickets["T{number}"] = Ticket {
      net_kg: 1 + rng.below(2000),
      moisture_percent: if rng.below(2) == 0 { 14 } else { 30 },
      span: if rng.below(3) == 0 { none } else { span },
    }
  }

  Harvest { logs, runs, readings: cleaning.clean(runs, drive.field(), Filters {}), tickets }
}

// What follows is a slow model of the rules in README.md and NOTES.md. It's kept apart from the
// code that it checks.
fn id_of(name: Str) -> Int {
  machine_of[spellings.find_where(it => it == name) else panic("it's listed")]
}

fn Harvest.logged(self, id: Int, from: Moment, to: Moment) -> F64 {
  @readings
    .filter(
      reading => machine_of[@logs[reading.run]] == id
        and from <= Moment.from_seconds(reading.step.second) < to
    )
    .filter_map(reading => reading.step.grain_kg())
    .sum()
}

fn Harvest.all_logged(self, id: Int) -> F64 { @logged(id, at_half_second(0), at_half_second(1000)) }

fn Harvest.lost(self, id: Int, from: Moment, to: Moment) -> Int {
  var lost = 0
  for at, run in @runs {
    if machine_of[@logs[at]] != id { continue }
    for halves in 0..1000 by 2 {
      time = at_half_second(halves)
      earlier = run.samples.last_where(row => row.time <= time) else continue
      later = run.samples.first_where(row => row.time >= time) else continue
      is_lost = later.time - earlier.time > 5s and earlier.flow_kg_s + later.flow_kg_s > 0.0
      if is_lost and from <= time < to + run.delay * 1s { lost += 1 }
    }
  }

  lost
}

// Each span's times, its net weight and its logged grain.
fn Harvest.spans(self, id: Int) -> List<(Moment, Moment, Int, F64)> {
  var weights = Map<(Moment, Moment), Int>()
  for _, ticket in @tickets {
    if ticket.span is some(span) and id_of(span.machine) == id {
      weights.get_or_insert((span.from, span.to), 0) += ticket.net_kg
    }
  }

  weights.map(((from, to), kg) => (from, to, kg, @logged(id, from, to))).sorted_by(span => span.0)
}

fn Harvest.factor(self, id: Int) -> F64? {
  spans = @spans(id)
  if not spans.is_empty() {
    if spans.any(span => span.3 == 0.0) { return none }
    return F64(spans.sum(span => span.2)) / spans.sum(span => span.3)
  }

  var left = F64(@tickets.values().sum(ticket => ticket.net_kg))
  for other in [0, 1, 2, 3].filter(other => not @spans(other).is_empty()) {
    left -= @all_logged(other) * try @factor(other)
  }

  rest = [0, 1, 2, 3].filter(other => @spans(other).is_empty()).sum(other => @all_logged(other))
  if rest == 0.0 { none } else { left / rest }
}

fn is_near(a: F64?, b: F64?) -> Bool {
  (some(x), some(y)) = (a, b) else return a == b
  (x - y).abs() <= 1.0e-9 * max(x.abs(), 1.0)
}

test "the machines, their spans and their factors agree with a slow model" (seed: u64) {
  var rng = random.new(seed)
  harvest = any_harvest(edit rng)
  names = harvest.logs.map(at => spellings[at])
  machines = calibrate(names, harvest.tickets, harvest.readings)

  named = names + harvest.tickets.values().filter_map(ticket => ticket.span?.machine)
  firsts = named.group_by(name => id_of(name)).map((_, spelled) => spelled[0])
  expect machines.map(machine => machine.name) == firsts
  for machine in machines {
    id = id_of(machine.name)
    expect machine.logged.kg == harvest.all_logged(id)
    expect machine.spans.map(span => (span.from, span.to, span.net_kg, span.logged.kg))
      == harvest.spans(id)
    expect machine.spans.all(span => span.seconds_lost == harvest.lost(id, span.from, span.to))
    expect is_near(machine.factor, harvest.factor(id))

    // No grain is weighed twice.
    expect machine.spans.sum(span => span.logged.kg) <= machine.logged.kg + 1.0e-6
  }
}

test "a span holds the whole seconds from its start, and not its end" {
  readings = cleaning.clean([one_pass(4.0, 0, 1.0).run()], drive.field(), Filters {})
  (from, to, seconds) = each((20, 24, 2), (21, 24, 1), (20, 25, 3), (21, 22, 0))
  span = Span { machine: "red", from: at_half_second(from), to: at_half_second(to) }
  var tickets = Map<Text, Ticket>()
  tickets["A1"] = Ticket { net_kg: 16, moisture_percent: 14, span }
  expect calibrate(["red"], tickets, readings)[0].spans[0].logged.kg == 16.0 * F64(seconds)
}

test "a factor of just 0.5 or 2 is allowed, whatever the flows' decimals" {
  tenths = each(241, 243, 247)
  (net_kg, is_allowed) =
    each((tenths - 1, false), (tenths, true), (4 * tenths, true), (4 * tenths + 1, false))
  var combine = one_pass(4.0, 0, 1.0)
  combine.cut_kg = List.filled(51, F64(tenths) / 10.0)
  span = Span { machine: "red", from: at_half_second(20), to: at_half_second(60) }
  var tickets = Map<Text, Ticket>()
  tickets["A1"] = Ticket { net_kg, moisture_percent: 14, span }
  machines = calibrate(["red"], tickets, cleaning.clean([combine.run()], drive.field(), Filters {}))
  if is_allowed {
    expect corrections(machines).size == 1
  } else {
    expect corrections(machines) fails Refusal.bad_factor("red")
  }
}

test "a span of thousands of years is broken just if a silence takes over 2% of it" {
  year = 365 * 24 * 3600s
  (years_after, is_broken) = each((40, false), (41, true), (7000, true))
  var run = one_pass(4.0, 0, 1.0).run()
  silent = run.samples[59].time
  run.samples[60].time = silent + 7500 * year
  span = Span { machine: "red", from: silent - 2000 * year, to: silent + years_after * year }
  var tickets = Map<Text, Ticket>()
  tickets["A1"] = Ticket { net_kg: 800, moisture_percent: 14, span }
  machines = calibrate(["red"], tickets, cleaning.unjudged([run], drive.field()))
  if is_broken {
    expect corrections(machines) fails Refusal.broken_span("A1")
  } else {
    expect corrections(machines).size == 1
  }
}

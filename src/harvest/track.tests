import ./drive { Combine }

fn steps_of(samples: [Sample]) -> List<Step> { follow(samples, drive.field(), drive.delay_s) }

test "grain is moved back to where it was cut, even past a missing row" {
  var combine = Combine(0.0, 0.0)
  combine.cut(20, 1.0)
  combine.cut(20, 0.5)
  var samples = combine.samples()
  _ = samples.remove(25)
  steps = steps_of(samples)
  expect (steps[20].grain_kg(), steps[21].grain_kg()) == (some(16.0), some(8.0))
  expect steps[15].grain_kg() == some(16.0)  // Its row is missing, so it has the next one's flow.
  expect (steps[25].seconds, steps[25].grain_kg()) == (2, some(16.0))
  expect (steps[25].speed_m_s() - 2.0).abs() < 1e-6
  expect steps.last_items(10).all(step => step.flow_kg_s is none)
}

// A row comes this long after the one before.
type Wait = Int where 1 <= it <= 8

// Each row's flow is its number. The combine stands still.
fn rows_after(waits: [Wait]) -> List<Sample> {
  List.filled_by(waits.size, at => Sample {
    time: Moment.from_ms(1000 * waits[..=at].sum() + 137 * at % 1000),
    latitude: 52.0,
    longitude: 1.0,
    flow_kg_s: F64(at % 1000),
  })
}

test "however often a logger writes, a reading gets the flow of the row that covers its grain" (
  waits: List<Wait>,
  delay: DelaySeconds,
) {
  samples = rows_after(waits)

  // A row covers its own second, and those since the row before if that's at most 5 s.
  var flows = Map<Int, F64>()
  for at, sample in samples {
    covered = if at > 0 and waits[at] <= 5 { waits[at] } else { 1 }
    for back in 0..covered { flows[sample.second() - back] = sample.flow_kg_s }
  }

  expect follow(samples, drive.field(), delay).map(step => step.flow_kg_s)
    == samples.map(sample => flows.get(sample.second() + delay))
}

test "the track breaks at a silence or a jump" {
  var combine = Combine(0.0, 0.0)
  combine.cut(40, 1.0)
  combine.path[10].east = 50.0
  var samples = combine.samples()
  samples.remove_range(20, 25)
  steps = steps_of(samples)
  expect List.filled_by(steps.size, at => at).filter(at => steps[at].from is none)
    == [0, 10, 11, 20]
}

test "a turn shows whichever way the combine faces" {
  var combine = Combine(0.0, 0.0)
  combine.bearing = each(0.0, 90.0, 180.0, 217.0)
  combine.cut(20, 1.0)
  combine.turn(each(1.0, -1.0))
  combine.cut(20, 1.0)
  steps = steps_of(combine.samples())
  expect steps[20..=26].all(step => step.turn_degrees > 40.0)
  expect steps[..18].all(step => step.turn_degrees < 0.1)
    and steps[29..].all(step => step.turn_degrees < 0.1)
}

test "jitter at a crawl isn't a turn" {
  var combine = Combine(0.0, 0.0)
  combine.speed_m_s = 0.2
  combine.cut(100, 1.0)
  for at in 0..100 by 2 { combine.path[at].east += 0.15 }
  expect steps_of(combine.samples()).all(step => step.turn_degrees < 20.0)
}

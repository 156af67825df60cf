import ./drive { Combine }

fn steps_of(samples: [Sample]) -> List<Step> { follow(samples, drive.field(), drive.delay_s) }

test "grain is moved back to where it was cut, even past a missing row" {
  var combine = Combine(0.0, 0.0)
  combine.cut(20, 1.0)
  combine.cut(20, 0.5)
  var samples = combine.samples()
  _ = samples.remove(25)
  steps = steps_of(samples)
  expect (steps[20].grain_kg(), steps[21].grain_kg()) == (some(16.0), some(8.0))
  expect steps[15].grain_kg() is none  // Its flow was in the missing row.
  expect (steps[25].seconds, steps[25].grain_kg()) == (2, some(16.0))
  expect (steps[25].speed_m_s() - 2.0).abs() < 1e-6
  expect steps.last_items(10).all(step => step.flow_kg_s is none)
}

test "the track breaks at a silence or a jump" {
  var combine = Combine(0.0, 0.0)
  combine.cut(40, 1.0)
  combine.path[10].east = 50.0
  var samples = combine.samples()
  samples.remove_range(20, 25)
  steps = steps_of(samples)
  expect List.filled_by(steps.size, at => at).filter(at => steps[at].from is none)
    == [0, 10, 11, 20]
}

test "a turn shows whichever way the combine faces" {
  var combine = Combine(0.0, 0.0)
  combine.bearing = each(0.0, 90.0, 180.0, 217.0)
  combine.cut(20, 1.0)
  combine.turn(each(1.0, -1.0))
  combine.cut(20, 1.0)
  steps = steps_of(combine.samples())
  expect steps[20..=26].all(step => step.turn_degrees > 40.0)
  expect steps[..18].all(step => step.turn_degrees < 0.1)
    and steps[29..].all(step => step.turn_degrees < 0.1)
}

test "jitter at a crawl isn't a turn" {
  var combine = Combine(0.0, 0.0)
  combine.speed_m_s = 0.2
  combine.cut(100, 1.0)
  for at in 0..100 by 2 { combine.path[at].east += 0.15 }
  expect steps_of(combine.samples()).all(step => step.turn_degrees < 20.0)
}

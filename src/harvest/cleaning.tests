import random
import ./drive { Combine, one_pass }

fn cleaned(combines: [Combine], filters: Filters = Filters {}) -> List<Reading> {
  clean(combines.map(combine => combine.run()), drive.field(), filters)
}

// Describes a run as its stretches of one reason, such as "3 pass_start, 45 kept".
fn outline(readings: [Reading], run: Int = 0) -> Text {
  names = readings
    .filter(reading => reading.run == run)
    .map(reading => "{reading.reason.map(it => it.name) else "kept"}")
  names.chunks_by(name => name).map(same => "{same.size} {same[0]}").join(", ")
}

const whole_pass = "1 track_break, 3 pass_start, 47 kept, 10 flow_missing"

test "turns separate the passes, and the ends of each are trimmed" {
  var combine = one_pass(0.0, 0, 1.0)
  combine.turn(1.0)
  combine.cut(50, 1.0)
  combine.cut(5, 0.0)
  readings = cleaned([combine])
  expect outline(readings)
    == "1 track_break, 3 pass_start, 43 kept, 2 pass_end, 9 turn, 3 pass_start, 44 kept, 2 pass_end, 5 no_grain, 10 flow_missing"
  expect (readings[20].pass, readings[53].pass, readings[80].pass) == (some(1), none, some(2))
}

test "ground belongs to the machine that got there first, whichever log came first" {
  readings = cleaned([one_pass(0.0, 600, each(0.0, 1.0)), one_pass(0.0, 0, 1.0)])
  expect outline(readings, 0) == "1 track_break, 60 overlap"
  expect outline(readings, 1) == whole_pass
}

test "of two machines on the same ground in the same second, one is kept" {
  readings = cleaned([one_pass(0.0, 0, 1.0), one_pass(0.0, 0, 1.0)])
  expect (outline(readings, 0), outline(readings, 1)) == (whole_pass, "1 track_break, 60 overlap")
}

test "driving through without cutting leaves the crop standing" {
  expect outline(cleaned([one_pass(0.0, 0, 0.0), one_pass(0.0, 600, 1.0)]), 1) == whole_pass
}

test "a pass that overlaps a little is kept, and its yield is of the ground that was standing" {
  combines = [one_pass(0.0, 0, 1.0), one_pass(4.0, 600, 0.5)]
  readings = cleaned(combines)
  expect outline(readings, 1) == whole_pass
  expect readings[80].overlap_percent == 50.0
  expect readings[80].kg_per_m2() is some(found) and (found - 1.0).abs() < 1e-6
  expect outline(cleaned(combines, Filters { max_overlap_percent: 49 }), 1)
    == "1 track_break, 60 overlap"
}

test "a slow pass that overlaps by a quarter is kept, though it's 2° off north" {
  combines = [(0.0, 0, 1.0), (6.0, 600, 0.75)].map(((east, start_second, kg_per_m2)) => {
    var combine = Combine(east, 0.0)
    (combine.bearing, combine.speed_m_s, combine.start_second) = (2.0, 0.6, start_second)
    combine.cut(200, kg_per_m2)
    combine
  })

  expect outline(cleaned(combines), 1) == "1 track_break, 3 pass_start, 197 kept, 10 flow_missing"
}

test "a combine that starts at a crawl on stubble overlaps from its first reading" {
  var crawler = Combine(0.0, 50.0)
  (crawler.speed_m_s, crawler.start_second) = (0.1, 600)
  crawler.cut(12, 0.0)
  readings = cleaned([crawler, one_pass(0.0, 0, 1.0)]).filter(reading => reading.run == 0)
  expect readings.all(reading => reading.overlap_percent == 100.0)
}

test "at any speed, bearing and width, an overlap is right to one whole metre of the header" (
  seed: u64,
) {
  var rng = random.new(seed), first = drive.any_combine(edit rng)
  share = (1.2 * rng.float() - 0.1).clamp(0.0, 1.0)
  var second = first.beside(each(1.0, -1.0) * (1.0 - share) * first.width)
  second.speed_m_s = drive.any_speed(edit rng)
  first.cut(250, 1.0)
  second.cut(30, 1.0)

  // It takes up to three steps for every part of the header to meet a patch.
  readings = cleaned([first, second]).filter(reading => reading.run == 1)[3..]
  slack = if 0.0 < share < 1.0 { 100.0 / first.width.floor() } else { 0.0 }
  for reading in readings {
    expect (reading.overlap_percent - 100.0 * share).abs() <= slack
  }
}

test "speed, spikes and stray positions each have their reason" {
  var combine = Combine(0.0, 0.0)
  for (speed, kg_per_m2) in [
    (2.0, 1.0),
    (0.4, 1.0),
    (2.0, 1.0),
    (5.0, 1.0),
    (2.0, 3.1),
    (2.0, 1.0),
    (2.0, 0.3),
    (2.0, 1.0),
  ] {
    combine.speed_m_s = speed
    combine.cut(10, kg_per_m2)
  }

  combine.path[80].east = 6000.0
  expect outline(cleaned([combine]))
    == "1 track_break, 3 pass_start, 7 kept, 10 too_slow, 10 kept, 10 too_fast, 10 outlier, 10 kept, 10 outlier, 7 kept, 2 pass_end, 11 off_field"
}

test "every sample gives one reading, and restoring one changes nothing else" (
  moves: List<drive.Move>,
  chosen: u8,
) {
  var run = drive.wander(moves).run()
  before = clean([run], drive.field(), Filters {})
  expect before.map(reading => reading.number) == List.filled_by(run.samples.size, at => at + 1)

  at = Int(chosen) % before.size
  run.restored.add(at + 1)
  var after = clean([run], drive.field(), Filters {})
  expect after[at].is_used()
  after[at].is_restored = false
  expect after == before
}

test "with several machines, each reading is its own sample's, and restoring changes no verdict" (
  machines: [(List<drive.Move>, List<u8>); 3],
) {
  var runs = machines.map(((moves, _)) => drive.wander(moves).run())
  before = clean(runs, drive.field(), Filters {})
  expect before.map(reading => (reading.step.second, reading.step.to.at))
    == runs.flat_map(run => run.samples.map(sample => {
      (sample.second(), drive.field().locate(sample.latitude, sample.longitude))
    }))

  for at, (_, chosen) in machines { runs[at].restored.extend(chosen.map(number => Int(number))) }
  after = clean(runs, drive.field(), Filters {})
  expect after.map(reading => Reading { ..reading, is_restored: false }) == before
}

import random
import ./cleaning { Filters, Run }
import ./drive { Combine, one_pass }
import ./plane

fn grid_of(runs: [Run], cell_size: CellSize, total_kg: Size) -> Grid {
  survey(cleaning.clean(runs, drive.field(), Filters {}), cell_size).scaled_to(total_kg)
}

fn Grid.column(self, column: Int) -> List<Int> {
  @cells.filter(cell => cell.square.column == column).map(cell => cell.kg)
}

test "an even crop gives even cells, even where its readings were discarded" {
  var combine = one_pass(4.0, 0, 1.0)
  for at in 18..33 { combine.cut_kg[at] = 160.0 }
  grid = grid_of([combine.run()], 10, 1000)
  expect grid.column(0) == List.filled(10, 100)
  expect grid.cells.all(cell => cell.area_m2 == 80)
  expect grid.cells.filter(cell => cell.is_estimated).map(cell => cell.square.row) == [4, 5]
}

test "cells keep the proportions that were measured, in whole kilograms" {
  runs = [one_pass(4.0, 0, 1.0).run(), one_pass(24.0, 0, 2.0).run()]
  grid = grid_of(runs, 10, 3001)
  expect grid.column(0) == List.filled(10, 100)
  expect grid.column(2) == [201] + List.filled(9, 200)
}

test "more machines over the same ground add no area and move no grain" {
  first = one_pass(4.0, 0, 1.0).run()
  others = [one_pass(4.0, 0, 1.0).run(), one_pass(4.0, 600, 2.0).run()]
  size: CellSize = each(5, 10, 50)
  expect grid_of([first] + others, size, 1000) == grid_of([first], size, 1000)
}

test "an overlapping pass's grain goes to the ground that was standing" {
  // The second pass cuts only 10 m to 14 m east, where the crop is 2 kg/m².
  runs = [one_pass(6.0, 0, 1.0).run(), one_pass(10.0, 600, 1.0).run()]
  grid = grid_of(runs, 10, 1600)
  expect (grid.column(0)[5], grid.column(1)[5]) == (80, 80)
}

test "cells that one machine cleared of an even crop stay even, however another drives later" (
  seed: u64,
  moves: List<drive.Move>,
) {
  // It clears the two columns from 10 m west to 10 m east.
  var first = Combine(0.0, -150.0), rng = random.new(seed)
  first.width = 20.0
  first.cut(150, 1.0)

  var alongside = drive.any_combine(edit rng).beside(24.0 * rng.float() - 12.0)
  alongside.cut(40, 2.5)
  var wanderer = drive.wander(moves)
  wanderer.start_second = 600

  // Every reading is used that has any standing crop, even in a turn. The later machine's yields
  // may become the median, which mustn't make outliers of the first one's.
  runs = [each(alongside, wanderer).run(), first.run()]
  var readings = cleaning.clean(runs, drive.field(), Filters { outlier_factor: 1000.0 })
  for edit reading in readings {
    reading.is_restored =
      reading.run == 0 and reading.step.metres() > 0.0 and reading.overlap_percent < 100.0
  }

  cleared = survey(readings, 10)
    .scaled_to(100_000).cells
    .filter(cell => cell.square.column is -1 | 0 and cell.square.row.abs() < 13)
    .map(cell => cell.kg)
  expect cleared.size == 50 and cleared.all(kg => (kg - cleared[0]).abs() <= 1)
}

test "a pass across another adds only the ground that was standing" {
  var across = Combine(-46.0, 50.0)
  (across.bearing, across.start_second) = (90.0, 600)
  across.cut(50, 1.0)
  expect grid_of([one_pass(4.0, 0, 1.0).run(), across.run()], 10, 1000).area_m2() == 1600 - 64
}

test "a factor gives the grid of a sensor that read that much more, estimates included" (
  first: List<drive.Move>,
  second: List<drive.Move>,
  size: CellSize,
) {
  runs = [drive.wander(first).run(), one_pass(-3000.0, 0, 1.0).run(), drive.wander(second).run()]
  readings = cleaning.clean(runs, drive.field(), Filters {})
  factors = Map.of_pairs([(0, 0.6), (2, 1.7)])
  var scaled = copy readings
  for edit reading in scaled {
    reading.step.flow_kg_s = reading.step.flow_kg_s.map(flow => flow * [0.6, 1.0, 1.7][reading.run])
  }

  expected = survey(scaled, size).scaled_to(100_000)
  expect survey(readings, size, factors).scaled_to(100_000) == expected
}

test "a restored reading's grain counts" {
  var combine = one_pass(4.0, 0, 1.0)
  combine.cut_kg[23] = 96.0  // This doubles its cell.
  var run = combine.run()
  run.restored.add(24)
  expect grid_of([run], 10, 1100).column(0) == [100, 100, 100, 100, 200, 100, 100, 100, 100, 100]
}

test "restoring an overlap adds no area, but restoring uncounted ground does" {
  var again = one_pass(4.0, 600, 1.0).run(), barren = one_pass(24.0, 0, 0.0).run()
  again.restored.add(24)
  barren.restored.add(24)
  first = one_pass(4.0, 0, 1.0).run()
  expect grid_of([first, again], 10, 1000).area_m2() == 800
  grid = grid_of([first, barren], 10, 1000)
  expect grid.area_m2() == 816 and grid.column(2) == [0]
}

test "restoring a stop, in which nothing was cut, moves no grain" {
  var combine = Combine(4.0, 0.0)
  for (speed, seconds) in [(2.0, 25), (0.0, 60), (2.0, 25)] {
    combine.speed_m_s = speed
    combine.cut(seconds, 1.0)
  }

  run = Run { ..combine.run(), restored: Set.of(List.filled_by(60, at => at + 27)) }
  expect grid_of([run], 10, 1000).column(0) == List.filled(10, 100)
}

test "if the only reading that's used is a stop, the cut ground is still given its grain" {
  var combine = one_pass(4.0, 0, 1.0)
  combine.speed_m_s = 0.0
  combine.cut(1, 1.0)
  combine.cut_kg[51] = 16.0
  run = Run { ..combine.run(), restored: Set.of([52]) }
  readings = cleaning.clean([run], drive.field(), Filters { min_speed_m_s: 3.0 })
  expect survey(readings, 10).scaled_to(801).column(0) == List.filled(9, 80) + [81]
}

// Drives 100 m with a header of 1 m, through a crop of 1 kg/m².
fn plot_run(east: F64, bearing: F64, seconds: Int) -> Run {
  var combine = Combine(east, 0.0)
  (combine.width, combine.bearing, combine.speed_m_s) = (1.0, bearing, 100.0 / F64(seconds))
  combine.cut(seconds, 1.0)
  combine.run()
}

test "a narrow header finds the same yield at any speed" {
  grid = grid_of([plot_run(4.5, 0.0, 180), plot_run(24.5, 0.0, 50)], 10, 2000)
  expect (grid.column(0)[5], grid.column(2)[5]) == (100, 100)
}

test "a narrow header harvests the same area at any speed" {
  expect grid_of([plot_run(4.3, 30.0, 180)], 10, 1000).area_m2()
    == grid_of([plot_run(4.3, 30.0, 50)], 10, 1000).area_m2()
}

test "with any header, speeds and stops, an even crop's cells are even and are what was swept" (
  seed: u64,
  size: CellSize,
) {
  var rng = random.new(seed), combine = drive.any_combine(edit rng)
  for _ in 0..4 {
    combine.cut(4, 1.0)
    combine.speed_m_s = [0.0, 0.4 * rng.float(), drive.any_speed(edit rng)][rng.below(3)]
  }

  // The whole pass is used, even where the combine crawled or stood still.
  run = Run { ..combine.run(), restored: Set.of(List.filled_by(16, at => at + 2)) }
  (length, along) = (combine.at.length(), combine.at.times(1.0 / combine.at.length()))
  swept = drive.patches_where(
    at => 0.0 < at.dot(along) < length and at.cross(along).abs() < combine.width / 2.0
  )

  grid = grid_of([run], size, 1000 * swept.size)
  expect grid.area_m2() == swept.size
  expect grid.cells.all(cell => (cell.kg - 1000 * cell.area_m2).abs() <= 1)
}

test "at any speed and on any bend, the harvested ground is where the crop stood" (seed: u64) {
  var rng = random.new(seed), combine = drive.any_combine(edit rng)
  crop = 2.0 + 2.0 * rng.float()

  // This sets the median. Then it weaves on, through crop of any quality and over bare ground where
  // its sensor idles, but never comes round to its own track.
  combine.cut(100, crop)
  var had_crop = List.filled(combine.path.size, true)
  for _ in 0..6 {
    combine.speed_m_s = 0.51 + 7.0 * rng.float()
    radius = (combine.width + 3.0 * combine.speed_m_s) * (1.0 + 9.0 * rng.float().powi(3))
    is_crop = rng.below(2) == 0
    share = if is_crop { 0.11 + 4.0 * rng.float().powi(3) } else { 0.05 * rng.float() }
    most = 999.0 / (combine.speed_m_s * combine.width)  // A log's flow is at most 1,000 kg/s.
    for side in [1.0, 1.0, 1.0, -1.0, -1.0, -1.0, -1.0, -1.0, -1.0, 1.0, 1.0, 1.0] {
      combine.bearing += side * (combine.speed_m_s / radius).to_degrees()
      combine.cut(1, min(share * crop, most))
      had_crop.push(is_crop)
    }
  }

  readings = cleaning.clean([combine.run()], drive.field(), Filters {})
  var stood = Set<Patch>()
  for at, is_crop in had_crop {
    if is_crop {
      stood.extend(ground.swept_by(readings[at].step, combine.width))
    }
  }

  harvested = harvested_ground(readings, 10)
  expect harvested.area_m2() == stood.size
  expect stood.all(patch => harvested.is_cut(patch))
}

fn area_of(combine: Combine, filters: Filters) -> Int {
  harvested_ground(cleaning.clean([combine.run()], drive.field(), filters), 10).area_m2()
}

test "discarded ground needs the least flow, whatever it yields" {
  var crawler = one_pass(4.0, 0, 1.0)
  crawler.speed_m_s = 0.25
  crawler.cut(40, 1.0)
  expect area_of(crawler, Filters { min_flow_kg_s: 2.0 }) == 880
  expect area_of(crawler, Filters { min_flow_kg_s: 2.1 }) == 800
}

test "ground that's off the field isn't harvested, whatever it yields" {
  var combine = Combine(4.0, 4901.0)
  combine.cut(100, 1.0)
  expect area_of(combine, Filters {}) == 49 * 16
}

test "with no median, the passes are the harvested ground" {
  var combine = one_pass(4.0, 0, 1.0)
  combine.turn(1.0)
  combine.cut(50, 0.05)
  combine.cut(10, 0.0)
  expect area_of(combine, Filters { min_speed_m_s: 3.0 }) == 1552
}

test "where the flow is missing, the passes are the harvested ground" {
  (kg_per_m2, area_m2) = each((1.0, 880), (0.0, 640))
  var combine = Combine(4.0, 0.0)
  combine.cut(40, 1.0)
  combine.cut(15, kg_per_m2)

  // The log stops as the combine does, so the last ten readings have no flow.
  run = Run { ..combine.run(), samples: combine.samples()[..56] }
  expect grid_of([run], 10, 1000).area_m2() == area_m2
}

test "there's no grid without grain" {
  var barren = one_pass(4.0, 0, 0.0).run()
  expect grid_of([], 10, 1000) fails Refusal.no_grain
  expect grid_of([barren], 10, 1000) fails Refusal.no_grain
  barren.restored.add(24)
  expect grid_of([barren], 10, 1000) fails Refusal.no_grain
}

test "a grid spans at most 2,000 hectares" {
  var combine = Combine(0.0, 0.0)
  for at in 0..8001 {
    combine.path.push(plane.Point { east: 25.0 + 50.0 * F64(at), north: 0.0 })
    combine.cut_kg.push(1.0)
  }

  run = Run { ..combine.run(), restored: Set.of(List.filled_by(8001, at => at + 2)) }
  expect grid_of([run], 50, 1000) fails Refusal.too_large
}

test "however the machines drive, the area is the set of patches that they cut" (
  first: List<drive.Move>,
  second: List<drive.Move>,
  restored: List<u8>,
  size: CellSize,
  total_kg: u32,
) {
  runs = [first, second].map(moves => Run {
    ..drive.wander(moves).run(),
    restored: Set.of(restored.map(n => Int(n))),
  })

  readings = cleaning.clean(runs, drive.field(), Filters {})
  grid = survey(readings, size).scaled_to(total_kg) catch :no_grain {
    expect not readings.any(
      reading => reading.is_used() and reading.step.grain_kg() is some(kg) and kg > 0.0
    )
    return
  }

  yields = readings
    .filter(reading => reading.reason is none | some(:outlier))
    .filter_map(reading => reading.kg_per_m2())
    .sorted()
  var patches = Set<ground.Patch>()
  for reading in readings {
    had_crop = match (reading.reason, reading.step.flow_kg_s, yields.get(yields.size / 2)) {
      (some(:off_field), _, _) => false
      (_, some(flow), some(median)) =>
        flow >= 0.1 and 10.0 * (reading.kg_per_m2() else 0.0) >= median
      else => reading.pass is not none
    }

    if had_crop or reading.is_used() {
      patches.extend(ground.swept_by(reading.step, reading.width))
    }

    if reading.is_used() and reading.step.from is none {
      patches.add(ground.patch_at(reading.step.to.at))
    }
  }

  expect grid.area_m2() == patches.size and grid.total_kg() == total_kg
  expect grid.cells.map(cell => cell.square).is_sorted()
}

test "a restored turn adds the half circle that the header swung through" {
  var combine = Combine(0.1, 0.2)
  combine.bearing = each(0.0, 20.0, 45.0, 110.0)
  combine.cut(20, 1.0)
  combine.turn(each(1.0, -1.0))
  combine.cut(20, 1.0)
  run = Run { ..combine.run(), restored: Set.of(List.filled_by(46, at => at + 2)) }
  found = survey(cleaning.clean([run], drive.field(), Filters {}), 10)
  cut = drive.patches_where(centre => found.ground.is_cut(ground.patch_at(centre)))

  // The header's inner tip runs up the line between the two passes, pivots, and comes back down it.
  pivot = combine.path[26].minus(combine.path[26].minus(combine.path[20]).times(0.5))
  up = combine.path[1].minus(combine.path[0]).times(0.5)

  // The log has only six points of the turn, so each tip is placed to within 30 cm.
  [inner, outer] = [-0.3, 0.3].map(slack => drive.patches_where(centre => {
    way = centre.minus(pivot)
    aside = if way.dot(up) > 0.0 { way.length() } else { way.cross(up).abs() }
    way.dot(up) > -40.0 and -slack < aside < 8.0 + slack
  })) else panic("there are two")

  expect cut.has_all(inner) and outer.has_all(cut)
}

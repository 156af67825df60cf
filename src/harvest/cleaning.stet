// Separates the passes in a field's logs, finds the overlaps, and judges every reading.
import json { Json }
import ./ground { Ground, WidthM }
import ./log_file { Flow, Sample }
import ./plane { Plane }
import ./swath { Swath }
import ./track { DelaySeconds, Step }

// Why a reading is discarded. If several fit, it's given the first.
pub table Reason | explanation: Str {
  off_field      | "It's more than 5 km from the field's origin."
  track_break    | "The log starts here, or the position was lost or jumped."
  turn           | "The combine was turning."
  overlap        | "Too much of this ground had already been cut."
  flow_missing   | "The log lacks the second in which this grain reached the sensor."
  no_grain       | "No grain was flowing."
  pass_start     | "The combine was still filling at the start of a pass."
  pass_end       | "The combine was emptying at the end of a pass."
  too_slow       | "The combine was stopped or crawling."
  too_fast       | "The combine was going too fast to be cutting."
  outlier        | "The yield is too far from the batch's median."
}

pub type Degrees = F64 where 0.0 <= it <= 180.0
pub type OverlapPercent = Int where 0 <= it <= 100
pub type TrimSeconds = Int where 0 <= it <= 60
pub type Speed = F64 where 0.0 <= it <= 15.0

// How many times above or below the median a yield has to be, to be an outlier.
pub type OutlierRatio = F64 where 1.0 <= it <= 1000.0

pub data Filters is Json {
  max_turn_degrees: Degrees = 20.0,
  max_overlap_percent: OverlapPercent = 50,
  min_flow_kg_s: Flow = 0.1,
  pass_start_s: TrimSeconds = 3,
  pass_end_s: TrimSeconds = 2,
  min_speed_m_s: Speed = 0.5,
  max_speed_m_s: Speed = 4.0,
  outlier_factor: OutlierRatio = 3.0,
}

// One machine's log. `restored` has the numbers of readings, which count from 1.
pub data Run {
  samples: List<Sample>,
  width: WidthM,
  delay: DelaySeconds,
  restored: Set<Int> = Set(),
}

pub data Reading {
  run: Int,
  number: Int,
  step: Step,
  width: WidthM,
  delay: DelaySeconds,
  is_restored: Bool,
  pass: Int? = none,  // counted from 1 in each log, and none unless the combine was cutting
  overlap_percent: F64 = 0.0,
  reason: Reason? = none,
  is_in_crop: Bool = false,  // whether its ground is harvested even if it's discarded
}

pub type Status = kept | discarded | restored

pub fn Reading.status(self) -> Status {
  // A discarded reading names its reason, and one that was restored is never discarded.
  claim (result is :discarded) == (@reason is not none and not @is_restored)

  if @reason is none { :kept } else if @is_restored { :restored } else { :discarded }
}

pub fn Reading.is_used(self) -> Bool { @status() is not :discarded }

// The ground that this reading's grain grew on, which leaves out what was already cut. If it's all
// stubble, the grain is put down to the whole swath.
pub fn Reading.area_m2(self) -> F64 {
  standing = if @overlap_percent < 100.0 { 1.0 - @overlap_percent / 100.0 } else { 1.0 }
  @step.metres() * @width * standing
}

// A combine that stood still has no yield.
pub fn Reading.kg_per_m2(self) -> F64? {
  kg = try @step.grain_kg()
  if @area_m2() > 0.0 { kg / @area_m2() } else { none }
}

// Which sample a reading stands for, and whether the manager has restored it.
spec data Label { run: Int, number: Int, is_restored: Bool }

spec fn Reading.label(self) -> Label {
  Label { run: @run, number: @number, is_restored: @is_restored }
}

spec fn labels_of_run(at: Int, run: Run) -> [Label] {
  range_list(0, run.samples.size)
    .map(index => Label { run: at, number: index + 1, is_restored: run.restored.has(index + 1) })
}

spec fn labels_of(runs: [Run]) -> [Label] {
  last = runs.last() else return []
  labels_of(runs[..runs.size - 1]) + labels_of_run(runs.size - 1, last)
}

spec fn has_labels(readings: [Reading], labels: [Label]) -> Bool {
  readings.size == labels.size and every at, reading in readings { reading.label() == labels[at] }
}

spec fn keeps_labels(readings: [Reading], before: [Reading]) -> Bool {
  readings.size == before.size
    and every at, reading in readings { reading.label() == before[at].label() }
}

// Returns a reading for each sample, run by run. Restoring one never changes another's reason.
pub fn clean(runs: [Run], field: Plane, filters: Filters) -> List<Reading> {
  claim has_labels(result, labels_of(runs))

  var readings = unjudged(runs, field)
  separate_passes(edit readings, filters)
  measure_overlap(edit readings)
  apply_filters(edit readings, filters)
  median = median_yield(readings)
  if median is some(usual) { mark_outliers(edit readings, usual, filters.outlier_factor) }
  mark_crop(edit readings, median, filters.min_flow_kg_s)
  readings
}

// The same readings before any filter has judged them. That's enough to count their grain, and
// takes much less work.
pub fn unjudged(runs: [Run], field: Plane) -> List<Reading> {
  claim has_labels(result, labels_of(runs))

  var readings = List<Reading>()
  readings.reserve(runs.sum(run => run.samples.size))
  for at, run in runs {
    for index, step in track.follow(run.samples, field, run.delay) {
      // So far there is a reading for each sample of the earlier runs, and for this run's first
      // few.
      invariant has_labels(readings, labels_of(runs[..at]) + labels_of_run(at, run)[..index])

      readings.push(Reading {
        run: at,
        number: index + 1,
        step,
        width: run.width,
        delay: run.delay,
        is_restored: run.restored.has(index + 1),
      })
    }
  }

  readings
}

// Returns the reason, if there is one, why the header can't have been in the crop.
fn out_of_work(step: Step, filters: Filters) -> Reason? {
  if step.to.at.length() > plane.reach_m { return :off_field }
  if step.from is none { return :track_break }
  if step.turn_degrees > filters.max_turn_degrees { return :turn }
  none
}

// A pass is an unbroken stretch of cutting. A missing flow neither starts one nor ends one.
fn separate_passes(edit readings: [Reading], filters: Filters) {
  claim keeps_labels(readings, old readings)

  var passes = 0, was_cutting = false
  for edit reading in readings {
    // Each log's passes are counted afresh.
    if reading.number == 1 { (passes, was_cutting) = (0, false) }
    reading.reason = out_of_work(reading.step, filters)
    has_grain = reading.step.flow_kg_s.map(flow => flow >= filters.min_flow_kg_s) else was_cutting
    is_cutting = reading.reason is none and has_grain
    if is_cutting and not was_cutting { passes += 1 }
    if is_cutting { reading.pass = passes }
    was_cutting = is_cutting
  }
}

// Replays all the machines together by the clock, so ground belongs to whichever reached it first.
// `visit` is given each reading's position in the list, and what was under its header.
pub fn replay(readings: [Reading], visit: fn(Int, Swath)) {
  var by_time = List.filled_by(readings.size, at => at)
  by_time.sort_by_int(at => readings[at].step.second)

  var stubble = Ground(32), swaths = Map<Int, Swath>()
  for at in by_time {
    Reading { run, step, width, pass, .. } = readings[at]
    patches = ground.swept_by(step, width)
    if step.from is none { swaths[run] = Swath(step, width, stubble) }
    swaths[run].advance(step, patches, stubble)
    visit(at, swaths[run])
    if pass is not none {
      for patch in patches { stubble.cut(patch) }
    }
  }
}

fn measure_overlap(edit readings: [Reading]) {
  claim keeps_labels(readings, old readings)

  var percents = List.filled(readings.size, 0.0)
  replay(readings, (at, swath) => percents[at] = swath.overlap_percent())
  for at, percent in percents { readings[at].overlap_percent = percent }
}

fn apply_filters(edit readings: [Reading], filters: Filters) {
  claim keeps_labels(readings, old readings)

  var start = 0
  for end in 1..=readings.size {
    first = (readings[start].run, readings[start].pass)
    if end < readings.size and (readings[end].run, readings[end].pass) == first { continue }
    (began, ended) = (readings[start].step.second, readings[end - 1].step.second)
    for edit reading in readings[start..end] {
      second = reading.step.second
      reading.reason =
        reading.reason else fault_of(reading, second - began, ended - second, filters)
    }

    start = end
  }
}

// The seconds are those since the reading's pass began, and until it ends.
fn fault_of(reading: Reading, seconds_in: Int, seconds_left: Int, filters: Filters) -> Reason? {
  if reading.overlap_percent > F64(filters.max_overlap_percent) { return :overlap }
  if reading.step.flow_kg_s is none { return :flow_missing }
  if reading.pass is none { return :no_grain }
  if seconds_in < filters.pass_start_s { return :pass_start }
  if seconds_left < filters.pass_end_s { return :pass_end }
  if reading.step.speed_m_s() < filters.min_speed_m_s { return :too_slow }
  if reading.step.speed_m_s() > filters.max_speed_m_s { return :too_fast }
  none
}

// The median is of the readings that every other filter let through.
fn median_yield(readings: [Reading]) -> F64? {
  var yields =
    readings.filter_map(reading => if reading.reason is none { reading.kg_per_m2() } else { none })
  yields.sort()
  yields.get(yields.size / 2)
}

fn mark_outliers(edit readings: [Reading], median: F64, ratio: OutlierRatio) {
  claim keeps_labels(readings, old readings)

  for edit reading in readings {
    if reading.reason is none and reading.kg_per_m2() is some(found) {
      if found > median * ratio or found * ratio < median { reading.reason = :outlier }
    }
  }
}

fn mark_crop(edit readings: [Reading], median: F64?, min_flow: Flow) {
  claim keeps_labels(readings, old readings)

  for edit reading in readings { reading.is_in_crop = shows_crop(reading, median, min_flow) }
}

// A sensor idles above zero on a road, so it takes a tenth of the median yield to show a crop. With
// no flow or no median to judge by, the crop is wherever the combine was on a pass.
fn shows_crop(reading: Reading, median: F64?, min_flow: Flow) -> Bool {
  if reading.reason is some(:off_field) { return false }
  (some(flow), some(usual)) = (reading.step.flow_kg_s, median) else return reading.pass is not none
  flow >= min_flow and reading.kg_per_m2() is some(found) and found * 10.0 >= usual
}

// Follows one combine: how it moved from each row of its log to the next, and which grain it cut
// then.
import ./log_file { Sample }
import ./plane { Plane, Point }

// The track breaks at a longer silence or a longer jump, since the way between isn't known.
const max_step_seconds = 5
const max_step_m = 15.0

// Direction is judged over a few metres each way, and not a few seconds, or the GPS's jitter would
// look like a turn whenever the combine crawls.
const waypoint_spacing_m = 1.0
const waypoints_each_way = 3

// The time that grain takes from the header to the flow sensor.
pub type DelaySeconds = Int where 0 <= it <= 60

// `heading` has a length of 1.
pub data Pose { at: Point, heading: Point }

// The move that ends at one of a log's samples.
pub data Step {
  second: Int,
  from: Pose?,  // none at the start of the log, and after a break in the track
  to: Pose,
  seconds: Int,           // 1 if there's no `from`
  turn_degrees: F64,      // between the way in and the way out
  flow_kg_s: F64?,        // shifted for the delay, and none in a silence or after the log's end
  seconds_lost: Int = 0,  // just before `second`, in which nobody knows what flowed
}

pub fn Step.metres(self) -> F64 {
  if @from is some(from) { @to.at.minus(from.at).length() } else { 0.0 }
}

pub fn Step.speed_m_s(self) -> F64 { @metres() / F64(@seconds) }
pub fn Step.grain_kg(self) -> F64? { @flow_kg_s.map(flow => flow * F64(@seconds)) }

spec fn has_no_silence(samples: [Sample]) -> Bool {
  every at in 1..samples.size { samples[at].second() - samples[at - 1].second() <= 5 }
}

// Returns a step for each sample. The samples are in order of time.
pub fn follow(samples: [Sample], plane: Plane, delay: DelaySeconds) -> List<Step> {
  claim result.size == samples.size

  // If the rows are never over 5 s apart, only grain that arrives after the last one is missed.
  claim if has_no_silence(samples) {
    every at, step in result {
      step.flow_kg_s is not none
        or samples[at].second() + delay > samples[samples.size - 1].second()
    }
  }

  var steps = List<Step>()
  for at, sample in samples {
    position = plane.locate(sample.latitude, sample.longitude)
    steps.push(Step {
      second: sample.second(),
      from: none,
      to: Pose { at: position, heading: Point { east: 0.0, north: 1.0 } },
      seconds: 1,
      turn_degrees: 0.0,
      flow_kg_s: flow_at(samples[at..], sample.second() + delay),
      seconds_lost: if at > 0 { seconds_lost_between(samples[at - 1], sample) } else { 0 },
    })
  }

  var start = 0
  for end in 1..=steps.size {
    if end == steps.size or is_break(steps[end - 1], steps[end]) {
      join_up(edit steps[start..end])
      start = end
    }
  }

  steps
}

// This goes by the clock and not by the row, so a missing row doesn't move all the grain after it.
// A second that has no row takes the next row's flow, unless it's in a silence. The first sample
// is no later than `second`.
fn flow_at(samples: [Sample], second: Int) -> F64? {
  at = samples.partition_point(earlier => earlier.second() < second)
  next = try samples.get(at)
  if next.second() > second and is_silence(samples[at - 1].second(), next.second()) { return none }
  next.flow_kg_s
}

// A logger may sleep while the combine waits, so a silence with no flow on either side loses
// nothing.
fn seconds_lost_between(earlier: Sample, later: Sample) -> Int {
  if earlier.flow_kg_s == 0.0 and later.flow_kg_s == 0.0 { return 0 }
  if is_silence(earlier.second(), later.second()) {
    later.second() - earlier.second() - 1
  } else {
    0
  }
}

// The seconds are those of two neighbouring rows.
fn is_silence(earlier: Int, later: Int) -> Bool { later - earlier > max_step_seconds }

fn is_break(earlier: Step, later: Step) -> Bool {
  is_silence(earlier.second, later.second) or later.to.at.minus(earlier.to.at).length() > max_step_m
}

// Works out the headings, turns and moves along a stretch of track that has no break.
fn join_up(edit stretch: [Step]) {
  var waypoints = List<Point>(), latest_waypoint = List<Int>()
  for step in stretch {
    is_near =
      waypoints.last() is some(last) and step.to.at.minus(last).length() < waypoint_spacing_m
    if not is_near { waypoints.push(step.to.at) }
    latest_waypoint.push(waypoints.size - 1)
  }

  for at, middle in latest_waypoint {
    behind = waypoints[max(middle - waypoints_each_way, 0)]
    ahead = waypoints[min(middle + waypoints_each_way, waypoints.size - 1)]
    stretch[at].turn_degrees =
      degrees_between(waypoints[middle].minus(behind), ahead.minus(waypoints[middle]))
    if direction(ahead.minus(behind)) is some(heading) { stretch[at].to.heading = heading }
    if at > 0 {
      stretch[at].from = stretch[at - 1].to
      stretch[at].seconds = stretch[at].second - stretch[at - 1].second
    }
  }
}

fn direction(way: Point) -> Point? {
  length = way.length()
  if length > 0.0 { Point { east: way.east / length, north: way.north / length } } else { none }
}

// At either end of a stretch there's no way in or no way out, and so no turn.
fn degrees_between(way_in: Point, way_out: Point) -> F64 {
  (some(a), some(b)) = (direction(way_in), direction(way_out)) else return 0.0
  a.cross(b).abs().atan2(a.dot(b)).to_degrees()
}

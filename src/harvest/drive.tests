// A simulated combine, which writes the log that a real one would.
import random
import ./cleaning { Run }
import ./ground { Patch, WidthM }
import ./log_file { Sample }
import ./plane { Plane, Point }

pub const width_m = 8.0
pub const delay_s = 10

pub fn field() -> Plane { Plane(52.0, 1.0) }

// `bearing` is in degrees clockwise from north. `cut_kg` is what was cut in each second.
pub type Combine {
  pub at: Point,
  pub bearing: F64 = 0.0,
  pub start_second: Int = 0,
  pub speed_m_s: F64 = 2.0,
  pub width: WidthM = width_m,
  pub path: List<Point> = [],
  pub cut_kg: List<F64> = [],
}

pub fn Combine.new(east: F64, north: F64) -> Combine {
  var combine = Combine { at: Point { east, north } }
  combine.log(0.0)
  combine
}

fn Combine.log(edit self, kg: F64) {
  @path.push(@at)
  @cut_kg.push(kg)
}

fn Combine.move(edit self, metres: F64) {
  @at.east += metres * @bearing.to_radians().sin()
  @at.north += metres * @bearing.to_radians().cos()
}

// Drives straight on, through a crop of `kg_per_m2`.
pub fn Combine.cut(edit self, seconds: Int, kg_per_m2: F64) {
  for _ in 0..seconds {
    @move(@speed_m_s)
    @log(@speed_m_s * @width * kg_per_m2)
  }
}

// Takes six seconds to come round beside the last pass, with some grain still trickling in. `side`
// is 1 for the right and -1 for the left.
pub fn Combine.turn(edit self, side: F64) {
  for _ in 0..6 {
    @bearing += 15.0 * side
    @move(@width * F64(15).to_radians().sin())
    @bearing += 15.0 * side
    @log(2.0)
  }
}

// The log runs on until the last grain has reached the sensor.
pub fn Combine.samples(self) -> List<Sample> {
  List.filled_by(@path.size + delay_s, i => {
    (latitude, longitude) = field().degrees_of(@path[min(i, @path.size - 1)])
    Sample {
      time: Moment.from_seconds(1_785_000_000 + @start_second + i),
      latitude,
      longitude,
      flow_kg_s: if i < delay_s { 0.0 } else { @cut_kg[i - delay_s] },
    }
  })
}

pub fn Combine.run(self) -> Run { Run { samples: @samples(), width: @width, delay: delay_s } }

// Drives 100 m north from this point, through a crop of `kg_per_m2`.
pub fn one_pass(east: F64, start_second: Int, kg_per_m2: F64) -> Combine {
  var combine = Combine(east, 0.0)
  combine.start_second = start_second
  combine.cut(50, kg_per_m2)
  combine
}

// A combine at the origin with any header, at any speed that the filters allow. It faces within a
// few degrees of a line of patches as often as not, since a step then meets them least evenly.
pub fn any_combine(edit rng: random.Rng) -> Combine {
  var combine = Combine(0.0, 0.0)
  combine.width = 1.0 + 19.0 * rng.float().powi(2)
  combine.speed_m_s = any_speed(edit rng)
  combine.bearing = 45.0 * F64(rng.below(8)) + 22.5 * (2.0 * rng.float() - 1.0).powi(3)
  combine
}

pub fn any_speed(edit rng: random.Rng) -> F64 { 0.51 + 3.4 * rng.float().powi(2) }

// The same combine ten minutes later, starting that far to the right of where this one is.
pub fn Combine.beside(self, metres: F64) -> Combine {
  var other = Combine { ..self, path: [], cut_kg: [], start_second: @start_second + 600 }
  other.bearing += 90.0
  other.move(metres)
  other.bearing = @bearing
  other.log(0.0)
  other
}

pub type Move = ahead(tenths_kg_per_m2: u8) | left | right | veer(i8) | speed(u8) | jump(i8)

// Drives anyhow, for tests with generated inputs.
pub fn wander(moves: [Move]) -> Combine {
  var combine = Combine(0.0, 0.0)
  for move in moves {
    match move {
      :ahead(tenths) => combine.cut(12, F64(tenths % 30) / 10.0)
      :left => combine.turn(-1.0)
      :right => combine.turn(1.0)
      :veer(degrees) => combine.bearing += F64(degrees)
      :speed(tenths) => combine.speed_m_s = F64(tenths) / 10.0
      :jump(metres) => combine.at.east += F64(metres)
    }
  }

  combine
}

pub fn Combine.csv(self) -> Text {
  rows = @samples().map(row => "{row.time},{row.latitude},{row.longitude},{row.flow_kg_s}\n")
  "time,latitude,longitude,flow_kg_s\n{rows.join("")}"
}

pub fn centre_of(patch: Patch) -> Point {
  Point { east: F64(patch.east) + 0.5, north: F64(patch.north) + 0.5 }
}

// Returns the patches within 80 m of the origin whose centres pass the test.
pub fn patches_where(is_inside: fn(Point) -> Bool) -> Set<Patch> {
  all = List.filled_by(160 * 160, at => Patch { east: at % 160 - 80, north: at / 160 - 80 })
  Set.of(all.filter(patch => is_inside(centre_of(patch))))
}

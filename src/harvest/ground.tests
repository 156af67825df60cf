import random
import ./drive { Combine, centre_of, patches_where }

fn swept_in_all(combine: Combine) -> List<Patch> {
  steps = track.follow(combine.samples(), drive.field(), drive.delay_s)
  steps.flat_map(step => swept_by(step, drive.width_m))
}

test "a pass sweeps just the patches whose centres are in its rectangle, each once" {
  var combine = Combine(-3.3, 0.2)
  combine.bearing = each(0.0, 30.0, 45.0, 90.0, 200.0)
  combine.speed_m_s = each(0.25, 1.25, 2.5)
  combine.cut((100.0 / combine.speed_m_s).to_int() else panic("it's finite"), 1.0)
  patches = swept_in_all(combine)
  expect Set.of(patches).size == patches.size

  along = Point {
    east: combine.bearing.to_radians().sin(),
    north: combine.bearing.to_radians().cos(),
  }

  var inside = Set<Patch>()
  for east in -120..120 {
    for north in -120..120 {
      way = Point { east: F64(east) + 0.5, north: F64(north) + 0.5 }.minus(combine.path[0])
      if 0.0 < way.dot(along) < 100.0 and way.cross(along).abs() < 4.0 {
        inside.add(Patch { east, north })
      }
    }
  }

  expect Set.of(patches) == inside
}

test "a pass along the grid sweeps exactly its rectangle" {
  var combine = Combine(0.0, 0.0)
  combine.cut(50, 1.0)
  patches = swept_in_all(combine)
  expect patches.size == 800
    and patches.all(patch => -4 <= patch.east < 4 and 0 <= patch.north < 100)
}

test "ground is cut where a set of patches says" (
  size: CellSize,
  cuts: List<(i8, i8)>,
  asked: (i8, i8),
) {
  var ground = Ground(size)
  for (east, north) in cuts { ground.cut(Patch { east, north }) }
  expect ground.is_cut(Patch { east: asked.0, north: asked.1 }) == cuts.has(asked)
  expect ground.squares.values().sum(flags => flags.count(is_set => is_set)) == Set.of(cuts).size
}

// The next tests say which ground is right from where the combine really drove.

test "a curve sweeps its part of a ring, to within 20 cm, and no patch twice" {
  (radius, step_m, side) = (each(6.0, 15.0, 60.0), each(0.4, 1.3, 2.5), each(1.0, -1.0))
  var combine = Combine(0.0, radius), angle = 0.0

  // It stops well short of a full circle, where the two ends of the swath would meet.
  while angle < 4.2 {
    angle += step_m / radius
    combine.path.push(Point { east: side * radius * angle.sin(), north: radius * angle.cos() })
    combine.cut_kg.push(1.0)
  }

  // The heading changes once a metre, so at a crawl in the tightest turn the inner tip steps back.
  patches = swept_in_all(combine)
  if (radius, step_m) != (6.0, 0.4) { expect Set.of(patches).size == patches.size }
  expect patches.all(patch => (centre_of(patch).length() - radius).abs() < 4.2)
  expect Set.of(patches).has_all(
    patches_where(
      at => at.north < 0.0 and side * at.east > 0.0 and (at.length() - radius).abs() < 3.8
    )
  )
}

test "jitter of 30 cm frays the edges of a pass, but leaves no holes and keeps its area" (
  seed: u64,
) {
  var combine = Combine(0.0, -70.0), rng = random.new(seed)
  combine.cut(70, 1.0)
  lane = rng.float()
  for edit at in combine.path {
    at.east += lane + 0.6 * (rng.float() - 0.5)
    at.north += 0.6 * (rng.float() - 0.5)
  }

  patches = Set.of(swept_in_all(combine))
  expect patches.all(patch => (centre_of(patch).east - lane).abs() <= 4.3)
  expect patches.has_all(
    patches_where(at => (at.east - lane).abs() < 3.6 and at.north.abs() < 69.0)
  )
  expect (patches.size - 8 * 140).abs() <= 40
}

fn metres_from_line(point: Point, start: Point, end: Point) -> F64 {
  (line, way) = (end.minus(start), point.minus(start))
  if way.dot(line) <= 0.0 { return way.length() }
  if way.dot(line) >= line.dot(line) { return point.minus(end).length() }
  way.cross(line).abs() / line.length()
}

fn stays_in_reach(combine: Combine, width: WidthM) -> Bool {
  track.follow(combine.samples(), drive.field(), 0).all(step => {
    swept_by(step, width).all(patch => {
      step.from is some(from)
        and metres_from_line(centre_of(patch), from.at, step.to.at) < width / 2.0 + 1e-6
    })
  })
}

test "however a combine drives, it sweeps nothing that its header can't reach" (
  moves: List<drive.Move>,
  width: WidthM,
) {
  expect stays_in_reach(drive.wander(moves), width)
}

test "a headland turn or a sharp corner sweeps nothing that the header can't reach" {
  turn: drive.Move = each(:left, :right, :veer(90), :veer(-127))
  expect stays_in_reach(drive.wander([:ahead(10), turn, :ahead(10)]), each(8.0, 20.0))
}

fn facing(degrees: F64) -> Point {
  Point { east: degrees.to_radians().sin(), north: degrees.to_radians().cos() }
}

fn step_between(from: Pose, to: Pose) -> Step {
  Step { second: 0, from, to, seconds: 1, turn_degrees: 0.0, flow_kg_s: none }
}

test "a header that swings on the spot sweeps a sector, whichever way it faces" {
  (bearing, swing) = (each(1.0, 33.0, 130.0, 226.0, 317.0), each(10.0, 90.0, 150.0))
  at = Point { east: 0.2, north: 0.1 }
  step = step_between(
    Pose { at, heading: facing(bearing) },
    Pose { at, heading: facing(bearing + swing) },
  )

  // It turns right, so the left half goes forward.
  middle = facing(bearing - 90.0 + swing / 2.0)
  expect Set.of(swept_by(step, 20.0)) == patches_where(centre => {
    way = centre.minus(at)
    way.length() < 10.0 and way.dot(middle) > way.length() * (swing / 2.0).to_radians().cos()
  })
}

test "the box that's searched leaves out nothing that the header passed over" (
  seed: u64,
  width: WidthM,
) {
  var rng = random.new(seed)
  start = Point { east: rng.float(), north: rng.float() }
  (bearing, swing) = (360.0 * rng.float(), 180.0 * (2.0 * rng.float() - 1.0).powi(3))
  from = Pose { at: start, heading: facing(bearing) }
  to = Pose {
    at: start.minus(facing(360.0 * rng.float()).times(15.0 * rng.float())),
    heading: facing(bearing + swing),
  }

  expect Set.of(swept_by(step_between(from, to), width))
    == patches_where(centre => passes_over(from, to, width / 2.0, centre))
}

test "lanes whose edges meet on the patches' centres share none, and miss none" {
  heading = Point { east: 0.0, north: 1.0 }
  patches = [0.5, 8.5].flat_map(east => {
    (start, end) = (Point { east, north: 0.0 }, Point { east, north: 2.0 })
    swept_by(step_between(Pose { at: start, heading }, Pose { at: end, heading }), 8.0)
  })

  expect (patches.size, Set.of(patches).size) == (32, 32)
}

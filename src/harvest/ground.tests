import ./drive { Combine }

fn swept_in_all(combine: Combine) -> List<Patch> {
  steps = track.follow(combine.samples(), drive.field(), drive.delay_s)
  steps.flat_map(step => swept_by(step, drive.width_m))
}

test "a pass sweeps just the patches whose centres are in its rectangle, each once" {
  var combine = Combine(-3.3, 0.2)
  combine.bearing = each(0.0, 30.0, 45.0, 90.0, 200.0)
  combine.speed_m_s = each(0.25, 1.25, 2.5)
  combine.cut((100.0 / combine.speed_m_s).to_int() else panic("it's finite"), 1.0)
  patches = swept_in_all(combine)
  expect Set.of(patches).size == patches.size

  along = Point {
    east: combine.bearing.to_radians().sin(),
    north: combine.bearing.to_radians().cos(),
  }

  var inside = Set<Patch>()
  for east in -120..120 {
    for north in -120..120 {
      way = Point { east: F64(east) + 0.5, north: F64(north) + 0.5 }.minus(combine.path[0])
      if 0.0 < way.dot(along) < 100.0 and way.cross(along).abs() < 4.0 {
        inside.add(Patch { east, north })
      }
    }
  }

  expect Set.of(patches) == inside
}

test "a pass along the grid sweeps exactly its rectangle" {
  var combine = Combine(0.0, 0.0)
  combine.cut(50, 1.0)
  patches = swept_in_all(combine)
  expect patches.size == 800
    and patches.all(patch => -4 <= patch.east < 4 and 0 <= patch.north < 100)
}

test "ground is cut where a set of patches says" (
  size: CellSize,
  cuts: List<(i8, i8)>,
  asked: (i8, i8),
) {
  var ground = Ground(size)
  for (east, north) in cuts { ground.cut(Patch { east, north }) }
  expect ground.is_cut(Patch { east: asked.0, north: asked.1 }) == cuts.has(asked)
  expect ground.squares.values().sum(flags => flags.count(is_set => is_set)) == Set.of(cuts).size
}

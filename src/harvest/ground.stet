// Which ground has been cut, a square metre at a time.
import ./plane { Point }
import ./track { Pose, Step }

// In metres. `WidthM` is the width of the header.
pub type CellSize = Int where 5 <= it <= 50
pub type WidthM = F64 where 1.0 <= it <= 20.0

// A square metre, named by its south-west corner.
pub data Patch { east: Int, north: Int }

pub fn Patch.centre(self) -> Point { Point { east: F64(@east) + 0.5, north: F64(@north) + 0.5 } }

// A square of patches. Columns count east from the field's origin, and rows north.
pub data Square { row: Int, column: Int }
pub Square is Ordered

// Each square that has been touched has a flag for each of its patches.
pub type Ground { pub readonly size: CellSize, pub readonly squares: Map<Square, List<Bool>> }
  claim every _, flags in @squares { flags.size == @size * @size }

pub fn Ground.new(size: CellSize) -> Ground {
  claim result.size == size and result.patches_cut() == 0
  claim every patch: Patch { not result.is_cut(patch) }

  Ground { size, squares: Map() }
}

pub fn Ground.square_of(self, patch: Patch) -> Square {
  Square { row: patch.north.floor_div(@size), column: patch.east.floor_div(@size) }
}

fn Ground.flag_of(self, patch: Patch) -> Int {
  patch.north.floor_mod(@size) * @size + patch.east.floor_mod(@size)
}

pub fn Ground.is_cut(self, patch: Patch) -> Bool {
  @squares.get(@square_of(patch)) is some(flags) and flags[@flag_of(patch)]
}

pub spec fn Ground.patches_cut(self) -> Int {
  @squares.values().sum(flags => flags.count(is_set => is_set))
}

pub fn Ground.area_m2(self) -> Int {
  claim result == @patches_cut()

  @squares.values().sum(flags => flags.count(is_set => is_set))
}

pub fn Ground.cut(edit self, patch: Patch) {
  claim @is_cut(patch) and @size == old @size
  claim every other: Patch { other == patch or @is_cut(other) == (old self).is_cut(other) }

  // Ground counts the first time that it's crossed, and never again.
  claim @patches_cut() == (old self).patches_cut() + if (old self).is_cut(patch) { 0 } else { 1 }

  (square, flag, patches) = (@square_of(patch), @flag_of(patch), @size * @size)
  edit flags = @squares.get_or_insert_by(square, () => List.filled(patches, false))
  flags[flag] = true
}

pub fn patch_at(point: Point) -> Patch {
  Patch { east: whole(point.east), north: whole(point.north) }
}

fn whole(metres: F64) -> Int {
  metres.floor().to_int() else panic("a place on Earth is finite")
}

// Whether the header passed over this point going forward. `half` is half of its width.
fn passes_over(from: Pose, to: Pose, half: F64, point: Point) -> Bool {
  (was_ahead, is_behind) =
    (point.minus(from.at).dot(from.heading), to.at.minus(point).dot(to.heading))
  if was_ahead <= 0.0 or is_behind < 0.0 { return false }

  // Measure from where the combine was as its header drew level with the point.
  moved = to.at.minus(from.at).times(was_ahead / (was_ahead + is_behind))
  aside = point.minus(from.at).minus(moved)

  // Only one tip is included, so two lanes that just touch don't share a point.
  (distance_squared, is_on_left) = (aside.dot(aside), aside.cross(to.heading) < 0.0)
  distance_squared < half * half or (distance_squared == half * half and is_on_left)
}

// Returns the patches whose centres the header passed over. A step begins on the very line where
// the one before it ended, so while the whole header goes forward, no patch is missed or taken
// twice.
pub fn swept_by(step: Step, width: WidthM) -> List<Patch> {
  from = step.from else return []
  (to, half) = (step.to, width / 2.0)

  // As the header swings, it can reach out further than it does at either end of the step.
  swing = to.heading.minus(from.heading).length() * (half + step.metres())
  margin = Point {
    east: min(half * to.heading.north.abs() + swing, half),
    north: min(half * to.heading.east.abs() + swing, half),
  }

  south_west = patch_at(Point {
    east: min(from.at.east, to.at.east) - margin.east,
    north: min(from.at.north, to.at.north) - margin.north,
  })

  north_east = patch_at(Point {
    east: max(from.at.east, to.at.east) + margin.east,
    north: max(from.at.north, to.at.north) + margin.north,
  })

  var patches = List<Patch>()
  for north in south_west.north..=north_east.north {
    for east in south_west.east..=north_east.east {
      patch = Patch { east, north }
      if passes_over(from, to, half, patch.centre()) { patches.push(patch) }
    }
  }

  patches
}

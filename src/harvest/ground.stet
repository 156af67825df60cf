// Which ground has been cut, a square metre at a time.
import ./plane { Point }
import ./track { Step }

// In metres. `WidthM` is the width of the header.
pub type CellSize = Int where 5 <= it <= 50
pub type WidthM = F64 where 1.0 <= it <= 20.0

// A square metre, named by its south-west corner.
pub data Patch { east: Int, north: Int }

// A square of patches. Columns count east from the field's origin, and rows north.
pub data Square { row: Int, column: Int }
pub Square is Ordered

// Each square that has been touched has a flag for each of its patches.
pub type Ground { pub readonly size: CellSize, pub readonly squares: Map<Square, List<Bool>> }
  claim every _, flags in @squares { flags.size == @size * @size }

pub fn Ground.new(size: CellSize) -> Ground {
  claim result.size == size and result.patches_cut() == 0
  claim every patch: Patch { not result.is_cut(patch) }

  Ground { size, squares: Map() }
}

pub fn Ground.square_of(self, patch: Patch) -> Square {
  Square { row: patch.north.floor_div(@size), column: patch.east.floor_div(@size) }
}

fn Ground.flag_of(self, patch: Patch) -> Int {
  patch.north.floor_mod(@size) * @size + patch.east.floor_mod(@size)
}

pub fn Ground.is_cut(self, patch: Patch) -> Bool {
  @squares.get(@square_of(patch)) is some(flags) and flags[@flag_of(patch)]
}

pub spec fn Ground.patches_cut(self) -> Int {
  @squares.values().sum(flags => flags.count(is_set => is_set))
}

pub fn Ground.area_m2(self) -> Int {
  claim result == @patches_cut()

  @squares.values().sum(flags => flags.count(is_set => is_set))
}

pub fn Ground.cut(edit self, patch: Patch) {
  claim @is_cut(patch) and @size == old @size
  claim every other: Patch { other == patch or @is_cut(other) == (old self).is_cut(other) }

  // Ground counts the first time that it's crossed, and never again.
  claim @patches_cut() == (old self).patches_cut() + if (old self).is_cut(patch) { 0 } else { 1 }

  (square, flag, patches) = (@square_of(patch), @flag_of(patch), @size * @size)
  edit flags = @squares.get_or_insert_by(square, () => List.filled(patches, false))
  flags[flag] = true
}

pub fn patch_at(point: Point) -> Patch {
  Patch { east: whole(point.east), north: whole(point.north) }
}

fn whole(metres: F64) -> Int {
  metres.floor().to_int() else panic("a place on Earth is finite")
}

// Returns the patches whose centres the header passed over. A step begins on the very line where
// the one before it ended, so along a pass no patch is missed or taken twice.
pub fn swept_by(step: Step, width: WidthM) -> List<Patch> {
  from = step.from else return []
  (to, half) = (step.to, width / 2.0)
  margin = Point {
    east: half * max(from.heading.north.abs(), to.heading.north.abs()) + 1.0,
    north: half * max(from.heading.east.abs(), to.heading.east.abs()) + 1.0,
  }

  var patches = List<Patch>()
  for north in whole(min(from.at.north, to.at.north) - margin.north)..=whole(
    max(from.at.north, to.at.north) + margin.north
  ) {
    for east in whole(min(from.at.east, to.at.east) - margin.east)..=whole(
      max(from.at.east, to.at.east) + margin.east
    ) {
      centre = Point { east: F64(east) + 0.5, north: F64(north) + 0.5 }
      is_between =
        centre.minus(from.at).dot(from.heading) > 0.0 and centre.minus(to.at).dot(to.heading) <= 0.0
      if is_between and -half <= centre.minus(to.at).cross(to.heading) < half {
        patches.push(Patch { east, north })
      }
    }
  }

  patches
}

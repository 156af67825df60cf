// What lies under one combine's header: standing crop, or stubble.
import ./ground { Ground, Patch, WidthM }
import ./plane { Point }
import ./track { Pose, Step }

// A strip of the header, and the patches that it passed in the latest second when it passed any.
data Strip { second: Int, standing: List<Patch> = [], stubble: List<Patch> = [] }

fn Strip.pass(edit self, patch: Patch, second: Int, cut: Ground) {
  if second != @second {
    @second = second
    @standing.clear()
    @stubble.clear()
  }

  if cut.is_cut(patch) { @stubble.push(patch) } else { @standing.push(patch) }
}

fn Strip.share_of_stubble(self) -> F64 { F64(@stubble.size) / F64(@stubble.size + @standing.size) }

// A short step reaches only a few patches, which may all be on one side. So the header is divided
// into equal strips, which each have the same say. A strip is at least a metre wide, or it could
// run between two lines of patches and never meet one.
pub type Swath { width: WidthM, strips: List<Strip> }

// Where a track begins, each strip has the patch that's under its middle.
pub fn Swath.new(first: Step, width: WidthM, cut: Ground) -> Swath {
  count = width.floor().to_int() else panic("a width is finite")
  strips = List.filled_by(count, at => {
    to_left = width * (0.5 - (F64(at) + 0.5) / F64(count))
    under = ground.patch_at(first.to.at.minus(right_of(first.to).times(to_left)))
    var strip = Strip { second: first.second }
    strip.pass(under, first.second, cut)
    strip
  })

  Swath { width, strips }
}

fn right_of(pose: Pose) -> Point {
  Point { east: pose.heading.north, north: -pose.heading.east }
}

// Takes the combine's next step, which swept these patches. `cut` is the ground as it was before.
pub fn Swath.advance(edit self, step: Step, swept: [Patch], cut: Ground) {
  for patch in swept {
    // A patch can lie beyond a tip by the end of a step that swings or slips sideways.
    across = 0.5 + patch.centre().minus(step.to.at).dot(right_of(step.to)) / @width
    at = (across * F64(@strips.size)).floor().to_int_clamped(0, @strips.size - 1)
    @strips[at].pass(patch, step.second, cut)
  }
}

pub fn Swath.overlap_percent(self) -> F64 {
  var total = 0.0
  for strip in @strips { total += strip.share_of_stubble() }
  100.0 * total / F64(@strips.size)
}

// Where the latest step's grain grew: on the ground that was standing, or with none of that, on the
// whole swath.
pub fn Swath.source_of_grain(self) -> List<Patch> {
  has_crop = @strips.any(strip => not strip.standing.is_empty())
  var patches = List<Patch>()
  for strip in @strips {
    patches.extend(if has_crop { strip.standing } else { strip.stubble })
  }

  patches
}

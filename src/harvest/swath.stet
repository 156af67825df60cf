// What lies under one combine's header: standing crop, or stubble.
import ./ground { Ground, Patch, WidthM }
import ./plane { Point }
import ./track { Step }

// A strip of the header, and the patches that it passed in the latest second when it passed any.
data Strip { second: Int = 0, standing: Int = 0, stubble: Int = 0 }

// A short step reaches only a few patches, which may all be on one side. So the header is divided
// into equal strips, which each have the same say. A strip is at least a metre wide, or it could
// run between two lines of patches and never meet one.
pub type Swath { width: WidthM, strips: List<Strip> }

pub fn Swath.new(width: WidthM) -> Swath {
  count = width.floor().to_int() else panic("a width is finite")
  Swath { width, strips: List.filled(count, Strip {}) }
}

// Takes the combine's next step, which swept these patches. `cut` is the ground as it was before.
pub fn Swath.advance(edit self, step: Step, swept: [Patch], cut: Ground) {
  if step.from is none { self = Swath(@width) }
  for patch in swept {
    at = @strip_over(patch.centre().minus(step.to.at), step.to.heading)
    edit strip = @strips[at]
    if strip.second != step.second { strip = Strip { second: step.second } }
    if cut.is_cut(patch) { strip.stubble += 1 } else { strip.standing += 1 }
  }
}

// A patch can lie beyond a tip by the end of a step that swings or slips sideways.
fn Swath.strip_over(self, way: Point, heading: Point) -> Int {
  share = 0.5 + way.cross(heading) / @width
  (share * F64(@strips.size)).floor().to_int_clamped(0, @strips.size - 1)
}

// This leaves out any strip that hasn't met a patch since the track broke.
pub fn Swath.overlap_percent(self) -> F64 {
  var known = 0, total = 0.0
  for strip in @strips {
    passed = strip.standing + strip.stubble
    if passed == 0 { continue }
    known += 1
    total += F64(strip.stubble) / F64(passed)
  }

  if known == 0 { 0.0 } else { 100.0 * total / F64(known) }
}

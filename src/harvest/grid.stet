// Turns cleaned readings into a grid of yields that adds up to the weighed grain.
import server/store
import ./cleaning { Reading }
import ./ground { CellSize, Ground, Patch, Square }

// The most land that a grid's cells may span, cut or not. It bounds the memory that a grid takes.
pub const max_hectares = 2000

type Kilograms = Decimal(0)

// `area_m2` is the part of the square that was cut. An estimated cell has no used reading in it.
pub data Cell { square: Square, area_m2: Int, is_estimated: Bool, kg: Int = 0 }

// Only this module can make one. Its cells go row by row, from the south-west.
pub type Grid { pub readonly cell_size: CellSize, pub readonly cells: List<Cell> }
pub Grid is store.Row
pub Grid is Equal

pub fn Grid.total_kg(self) -> Int { @cells.sum(cell => cell.kg) }
pub fn Grid.area_m2(self) -> Int { @cells.sum(cell => cell.area_m2) }

pub type Refusal = no_grain | too_large

// The grain that used readings measured, and the ground that it grew on.
data Tally { kg: F64 = 0.0, m2: F64 = 0.0 }

fn Tally.add(edit self, other: Tally) {
  @kg += other.kg
  @m2 += other.m2
}

// What the logs say of the field, before it's scaled.
pub type Survey { pub readonly ground: Ground, tallies: Map<Square, Tally>, whole: Tally }

// Ground is harvested if it was in crop, whether or not its reading was good, since that grain went
// over the scale too. If a used reading's move isn't known, it has the patch that it's on.
pub fn harvested_by(reading: Reading) -> List<Patch> {
  spec swept = ground.swept_by(reading.step, reading.width)
  spec is_discarded = reading.reason is not none and not reading.is_restored
  claim if is_discarded and not reading.is_in_crop {
    result.is_empty()
  } else if is_discarded or reading.step.from is not none {
    result == swept
  } else {
    result == [ground.patch_at(reading.step.to.at)]
  }

  // Where the combine's move is known, no ground counts that its header didn't pass over.
  claim if reading.step.from is not none { result.is_empty() or result == swept }

  if not reading.is_in_crop and not reading.is_used() { return [] }
  if reading.is_used() and reading.step.from is none {
    return [ground.patch_at(reading.step.to.at)]
  }

  ground.swept_by(reading.step, reading.width)
}

pub fn harvested_ground(readings: [Reading], cell_size: CellSize) -> Ground {
  spec harvested = readings.flat_map(harvested_by)

  // The ground is what the readings harvested, and a patch counts once however many of them did.
  claim if succeeds {
    every patch: Patch { result.is_cut(patch) == harvested.has(patch) }
  }

  claim if succeeds { result.patches_cut() == SpecSet.of(harvested).size() }

  var found = Ground(cell_size)
  spec var seen: [Patch] = []
  for at, reading in readings {
    // `seen` lists the patches so far, with repeats. The ground has just those, each of them once.
    invariant every earlier in readings[..at] { harvested_by(earlier) returns _ }
    invariant seen == readings[..at].flat_map(harvested_by)
    invariant every patch: Patch { found.is_cut(patch) == seen.has(patch) }
    invariant found.patches_cut() == SpecSet.of(seen).size()

    spec before = seen
    patches = harvested_by(reading)
    for done, patch in patches {
      invariant seen == before + patches[..done]
      invariant every other: Patch { found.is_cut(other) == seen.has(other) }
      invariant found.patches_cut() == SpecSet.of(seen).size()

      found.cut(patch)
      proof counts_once(seen, patch)
      spec seen = seen + [patch]
    }

    prove readings[..at + 1].flat_map(harvested_by) == before + patches
    if found.squares.size * cell_size * cell_size > max_hectares * 10_000 { fail Refusal.too_large }
  }

  found
}

proof fn counts_once(seen: [Patch], patch: Patch) {
  claim SpecSet.of(seen + [patch]).size()
    == SpecSet.of(seen).size() + if seen.has(patch) { 0 } else { 1 }
}

// Only the readings that are used say how much grew on the harvested ground. `factors` has what
// to multiply a run's grain by, for the runs whose sensors are corrected.
pub fn survey(readings: [Reading], cell_size: CellSize, factors: Map<Int, F64> = Map()) -> Survey {
  spec harvested = readings.flat_map(harvested_by)
  claim if succeeds {
    every patch: Patch { result.ground.is_cut(patch) == harvested.has(patch) }
  }

  claim if succeeds { result.ground.patches_cut() == SpecSet.of(harvested).size() }

  cut = harvested_ground(readings, cell_size)
  var tallies = Map<Square, Tally>(), whole = Tally {}
  cleaning.replay(readings, (at, swath) => {
    reading = readings[at]
    if not reading.is_used() { return }
    var kg = reading.step.grain_kg() else return
    if factors.get(reading.run) is some(factor) { kg *= factor }
    whole.add(Tally { kg, m2: reading.area_m2() })
    patches = swath.source_of_grain()
    part = Tally { kg: kg / F64(patches.size), m2: reading.area_m2() / F64(patches.size) }
    for patch in patches {
      tallies.get_or_insert(cut.square_of(patch), Tally {}).add(part)
    }
  })

  Survey { ground: cut, tallies, whole }
}

// The cell's grain by the sensors. Ground that no used reading measured is given the yield of the
// nine cells around it, or the whole field's if they measured less ground than that. So a single
// odd reading is never multiplied up to fill a cell.
fn Survey.sensed_kg(self, cell: Cell) -> F64 {
  own = @tallies.get(cell.square) else Tally {}
  unmeasured = F64(cell.area_m2) - own.m2
  if unmeasured <= 0.0 { return own.kg * F64(cell.area_m2) / own.m2 }

  var nearby = Tally {}
  for row in cell.square.row - 1..=cell.square.row + 1 {
    for column in cell.square.column - 1..=cell.square.column + 1 {
      if @tallies.get(Square { row, column }) is some(tally) { nearby.add(tally) }
    }
  }

  if nearby.m2 >= unmeasured { return own.kg + unmeasured * nearby.kg / nearby.m2 }

  // If only stops were used, the whole field has next to no measured ground.
  own.kg + unmeasured * @whole.kg / max(@whole.m2, 1.0)
}

fn Survey.cells(self) -> List<Cell> {
  claim result.sum(cell => cell.area_m2) == @ground.patches_cut()
  claim every cell in result { 0 <= cell.area_m2 <= @ground.size * @ground.size }
  claim has_no_repeats(result)

  var cells = @ground.squares.map((square, flags) => {
    Cell { square, area_m2: flags.count(is_set => is_set), is_estimated: not @tallies.has(square) }
  })

  prove cells.sum(cell => cell.area_m2) == @ground.patches_cut()
  cells.sort_by(cell => cell.square)
  cells
}

spec fn has_no_repeats(cells: [Cell]) -> Bool {
  every i in 0..cells.size {
    every j in 0..i { cells[i].square != cells[j].square }
  }
}

// Shares `total_kg` among the cells, in proportion to what the sensors found in each.
pub fn Survey.scaled_to(self, total_kg: Size) -> Grid {
  claim if succeeds { result.cells.sum(cell => cell.kg) == total_kg }
  claim if succeeds {
    every cell in result.cells { cell.kg >= 0 }
  }

  // No square is listed twice or counts for more than its size, and together they're the cut
  // ground.
  claim if succeeds { has_no_repeats(result.cells) }
  claim if succeeds {
    every cell in result.cells { cell.area_m2 <= result.cell_size * result.cell_size }
  }

  claim if succeeds {
    result.cells.sum(cell => cell.area_m2) == @ground.patches_cut()
  }

  if @tallies.is_empty() { fail Refusal.no_grain }
  cells = @cells()
  grams =
    cells.map(cell => (@sensed_kg(cell) * 1000.0).round().to_int() else panic("flows are bounded"))
  shares = Kilograms.units(total_kg).split_by_weights(grams) else fail Refusal.no_grain
  Grid {
    cell_size: @ground.size,
    cells: List.filled_by(cells.size, at => Cell { ..cells[at], kg: shares[at].units }),
  }
}

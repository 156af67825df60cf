// Adds up the grain that the sensors logged. Every `logged_kg` that the service shows is counted
// here. The shares need the same sums exactly, so a change here needs one in
// `shares.exact_grain`.
import ./cleaning { Reading }

// A running total.
pub data Logged { kg: F64 = 0.0 }

// A reading counts whether it's used or discarded. If its flow is missing, it adds nothing.
pub fn Logged.add(edit self, reading: Reading) {
  if reading.step.grain_kg() is some(kg) { @kg += kg }
}

pub fn Logged.whole_kg(self) -> Int { @kg.round().to_int() else panic("flows are bounded") }

pub fn logged_where(readings: [Reading], is_wanted: fn(Reading) -> Bool) -> Logged {
  var total = Logged {}
  for reading in readings {
    if is_wanted(reading) { total.add(reading) }
  }

  total
}

pub fn logged_by_run(runs: Size, readings: [Reading]) -> List<Logged> {
  var totals = List.filled(runs, Logged {})
  for reading in readings { totals[reading.run].add(reading) }
  totals
}

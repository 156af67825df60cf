// What a manager sees of a batch before accepting it.
import json { Json }
import ./batch { Batch }
import ./harvest/cleaning { Reading, Reason, Status }
import ./harvest/grain
import ./harvest/grid
import ./harvest/sensors { Machine }

// A reading that several filters would remove counts under the first.
pub data FilterEffect {
  reason: Reason,
  explanation: Text,
  discarded: Int,
  discarded_kg: Int,
  restored: Int,
}

pub data SpanSummary { from: Moment, to: Moment, net_kg: Int, logged_kg: Int }
pub data MachineSummary { machine: Text, logged_kg: Int, factor: F64?, spans: List<SpanSummary> }
pub MachineSummary is Json { writes_null = true }

// `logged_kg` is by the combines' sensors, and `net_kg` is by the scale. If they're far apart, a
// log or a ticket is probably missing. There's no area if the grid would be too large.
pub data Preview {
  revision: Int,
  readings: Int,
  kept: Int,
  restored: Int,
  discarded: Int,
  passes: Int,
  filters: List<FilterEffect>,
  logged_kg: Int,
  net_kg: Int,
  standard_kg: Int,
  harvested_area_m2: Int?,
  machines: List<MachineSummary>,
}

pub Preview is Json { writes_null = true }

pub fn Preview.new(batch: Batch, readings: [Reading]) -> Preview {
  claim result.kept + result.restored + result.discarded == readings.size

  // Every reading that a filter caught is counted under just one of them.
  claim result.filters.sum(effect => effect.discarded) == result.discarded
  claim result.filters.sum(effect => effect.restored) == result.restored

  // This is the area that the grid will have, by the claim on `draft.grid_from`.
  claim if result.harvested_area_m2 is some(area) {
    area == SpecSet.of(readings.flat_map(grid.harvested_by)).size()
  }

  passes = readings.filter_map(reading => reading.pass.map(pass => (reading.run, pass)))
  Preview {
    revision: batch.revision,
    readings: readings.size,
    kept: readings.count(reading => reading.status() is :kept),
    restored: readings.count(reading => reading.status() is :restored),
    discarded: readings.count(reading => reading.status() is :discarded),
    passes: Set.of(passes).size,
    filters: effects_on(readings),
    logged_kg: grain.logged_where(readings, _ => true).whole_kg(),
    net_kg: batch.inputs.net_kg(),
    standard_kg: batch.inputs.standard_kg(),
    harvested_area_m2: harvested_area(batch, readings),
    machines: batch.inputs.machines(readings).map(summary_of),
  }
}

spec fn caught(readings: [Reading], reason: Reason, status: Status) -> Int {
  readings.count(reading => reading.reason == reason and reading.status() == status)
}

proof fn reasons_add_up(readings: [Reading], status: Status) {
  require status is not :kept
  claim Reason.all.sum(reason => caught(readings, reason, status))
    == readings.count(reading => reading.status() == status)

  if not readings.is_empty() { reasons_add_up(readings[..readings.size - 1], status) }
}

fn effects_on(readings: [Reading]) -> List<FilterEffect> {
  claim result.sum(effect => effect.discarded)
    == readings.count(reading => reading.status() is :discarded)
  claim result.sum(effect => effect.restored)
    == readings.count(reading => reading.status() is :restored)

  proof reasons_add_up(readings, :discarded)
  proof reasons_add_up(readings, :restored)
  Reason.all.map(reason => effect_of(reason, readings))
}

fn effect_of(reason: Reason, readings: [Reading]) -> FilterEffect {
  claim result.reason == reason
  claim result.discarded == caught(readings, reason, :discarded)
  claim result.restored == caught(readings, reason, :restored)

  discarded_grain =
    grain.logged_where(readings, reading => reading.reason == reason and not reading.is_used())
  FilterEffect {
    reason,
    explanation: reason.explanation,
    discarded: readings.count(reading => reading.reason == reason and not reading.is_used()),
    discarded_kg: discarded_grain.whole_kg(),
    restored: readings.count(reading => reading.reason == reason and reading.is_used()),
  }
}

fn summary_of(machine: Machine) -> MachineSummary {
  MachineSummary {
    machine: machine.name,
    logged_kg: machine.logged.whole_kg(),
    factor: shown_factor(machine),
    spans: machine.spans.map(span => SpanSummary {
      from: span.from,
      to: span.to,
      net_kg: span.net_kg,
      logged_kg: span.logged.whole_kg(),
    }),
  }
}

// A vanishing flow can make a factor infinite, which JSON has no number for. Adding 0 turns -0
// into 0.
fn shown_factor(machine: Machine) -> F64? {
  factor = ((try machine.factor) * 1000.0).round() / 1000.0 + 0.0
  if factor.is_finite() { factor } else { none }
}

fn harvested_area(batch: Batch, readings: [Reading]) -> Int? {
  cut = grid.harvested_ground(readings, batch.inputs.settings.cell_size_m) catch _ { return none }
  cut.area_m2()
}

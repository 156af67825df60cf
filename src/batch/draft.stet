// Makes the grid that accepting a batch stores, or says why it can't be made.
import error
import /src/harvest/cleaning { Reading }
import /src/harvest/grid { Grid }
import /src/harvest/scale { Moisture, Ticket }
import /src/harvest/sensors
import /src/refusals
import ./inputs { Inputs }

// A grid that's waiting to be accepted, with the weights that it was scaled to.
pub type Draft { pub readonly grid: Grid, tickets: List<Ticket>, standard: Moisture }
  claim @grid.cells.sum(cell => cell.kg) == scale.standard_kg(@tickets, @standard)

pub fn Draft.is_for(self, inputs: Inputs) -> Bool {
  @tickets == inputs.tickets.values() and @standard == inputs.settings.standard_moisture_percent
}

// `readings` are those of the inputs' logs, once they've been cleaned.
pub fn Draft.new(inputs: Inputs, readings: [Reading]) -> Draft {
  claim if succeeds { result.is_for(inputs) }

  Draft {
    grid: grid_from(inputs, readings),
    tickets: inputs.tickets.values(),
    standard: inputs.settings.standard_moisture_percent,
  }
}

fn grid_from(inputs: Inputs, readings: [Reading]) -> Grid {
  claim if succeeds {
    result.cells.sum(cell => cell.kg)
      == scale.standard_kg(inputs.tickets.values(), inputs.settings.standard_moisture_percent)
  }

  claim if succeeds {
    result.cells.sum(cell => cell.area_m2)
      == SpecSet.of(readings.flat_map(grid.harvested_by)).size()
  }

  if inputs.tickets.is_empty() {
    fail error.conflict("The batch has no scale tickets.", code: "no_tickets")
  }

  total_kg = inputs.standard_kg()
  factors = corrections(inputs, readings)
  grid.survey(readings, inputs.settings.cell_size_m, factors).scaled_to(total_kg) catch e {
    fail match e {
      :no_grain => error.conflict("No reading that's used has any grain.", code: "no_grain")
      :too_large =>
        error.conflict("The cells span over {grid.max_hectares} hectares.", code: "too_large")
    }
  }
}

fn corrections(inputs: Inputs, readings: [Reading]) -> Map<Int, F64> {
  sensors.corrections(inputs.machines(readings)) catch e {
    fail match e {
      :empty_span(number) => refusals.empty_span(number)
      :broken_span(number) => refusals.broken_span(number)
      :bad_factor(machine) => refusals.bad_factor(machine)
    }
  }
}

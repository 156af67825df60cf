// One field's harvest in one season, from its first log until it's accepted.
import json { Json }
import server/store
import ./farm { Name }
import ./harvest/cleaning { Filters }
import ./harvest/ground { CellSize }
import ./harvest/scale { Moisture }

// The standard moisture depends on the crop and the market, so it has no default.
pub data Settings is Json {
  standard_moisture_percent: Moisture,
  cell_size_m: CellSize = 10,
  filters: Filters = Filters {},
}

// Everything that a preview and a grid are worked out from.
pub data Inputs { settings: Settings }

// The revision names one version of the inputs.
pub type Batch {
  pub readonly field: Text,
  pub readonly season: Name,
  pub readonly inputs: Inputs,
  pub readonly revision: Int = 1,
}

pub Batch is store.Row
pub Batch is Equal

pub fn Batch.new(field: Str, season: Name, settings: Settings) -> Batch {
  Batch { field, season, inputs: Inputs { settings } }
}

// This is the only way to change the inputs.
pub fn Batch.revise(edit self, take inputs: Inputs) {
  claim identical(@inputs, inputs) and @revision == old @revision + 1

  @inputs = inputs
  @revision += 1
}

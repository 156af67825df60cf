// Accepting a batch, which makes its grid, and reopening it.
import error
import json { Json }
import server/http { Request, Response, SignedIn }
import server/private_rows { Private }
import server/verbs { Verbs }
import /src/access
import /src/batch { changed_since_preview }
import /src/batch/draft { Draft }
import /src/harvest/grid { Cell, Grid }
import /src/harvest/ground { CellSize }
import /src/harvest/plane { Plane, Point }
import /src/harvest/scale { Percent }
import /src/refusals
import /src/state { database }
import ./batches
import ./loading
import ./paging { WantedRange }
import ./rounding { rounded }

pub fn add_routes(edit router: http.Router<Text>) {
  router.with(loading.heavy, group => {
    group.with_errors(refusals.with_values_filled_in, quoting => {
      quoting.write("POST /farms/:farm/batches/:batch/accept", accept)
    })

    group.write("POST /farms/:farm/batches/:batch/reopen", reopen)
    group.read("GET /farms/:farm/batches/:batch/grid", show_grid)
  })
}

// The revision is the one that the manager previewed.
data Approval is Json { revision: Int }

fn accept(
  caller: SignedIn<Text>,
  request: Request,
  farm: Str,
  batch: Str,
  approval: Approval,
) -> Response {
  // The grid takes too long to make while other writers wait, so it's made first. Refusing a
  // stale revision is left to the change, so that a retry with an idempotency key gets its first
  // reply.
  made = database.read(request, state => {
    viewer = access.viewer_for(state, caller, farm, :manage)
    if not batches.find(state, viewer, batch).is_open_at(approval.revision) { return none }
    cleaned = loading.clean(state, viewer, batch)
    some(Draft(cleaned.batch.inputs, cleaned.readings))
  })

  database.write(request, caller, (state, tx) => {
    viewer = access.writer_for(state, tx, farm, :manage)
    var accepted = batches.find(state, viewer, batch)
    accepted.accept(approval.revision)
    draft = made else fail changed_since_preview()
    if not draft.is_for(accepted.inputs) { panic("a revision's tickets never change") }
    state.grids.insert(viewer.key(batch), Private(farm, draft.grid))
    batches.save(edit state, viewer, batch, accepted)
    http.json_of(200, batches.reply(viewer, batch, accepted))
  })
}

fn reopen(caller: SignedIn<Text>, request: Request, farm: Str, batch: Str) -> Response {
  database.write(request, caller, (state, tx) => {
    viewer = access.writer_for(state, tx, farm, :manage)
    var reopened = batches.find(state, viewer, batch)
    reopened.reopen()
    state.grids.remove(viewer.key(batch))
    batches.save(edit state, viewer, batch, reopened)
    http.json_of(200, batches.reply(viewer, batch, reopened))
  })
}

// The position is the cell's centre.
data CellReply {
  row: Int,
  column: Int,
  latitude: F64,
  longitude: F64,
  area_m2: Int,
  kg: Int,
  kg_per_ha: Int,
  is_estimated: Bool,
}

// The totals are the whole grid's, on every page.
data GridReply {
  revision: Int,
  standard_moisture_percent: Percent,
  cell_size_m: Int,
  total_kg: Int,
  harvested_area_m2: Int,
  kg_per_ha: Int,
  total_cells: Int,
  cells: List<CellReply>,
  next: Int?,
}

GridReply is Json { writes_null = true }

fn per_hectare(kg: Int, area_m2: Int) -> Int {
  kg.mul_div(10_000, area_m2, :half_up) else panic("a grid only has cells that were cut")
}

fn cell_reply(cell: Cell, size: CellSize, plane: Plane) -> CellReply {
  Cell { square, area_m2, kg, is_estimated } = cell
  centre = Point {
    east: (F64(square.column) + 0.5) * F64(size),
    north: (F64(square.row) + 0.5) * F64(size),
  }

  (latitude, longitude) = plane.degrees_of(centre)
  CellReply {
    row: square.row,
    column: square.column,
    latitude: rounded(latitude, 7),
    longitude: rounded(longitude, 7),
    area_m2,
    kg,
    kg_per_ha: per_hectare(kg, area_m2),
    is_estimated,
  }
}

fn show_grid(
  caller: SignedIn<Text>,
  request: Request,
  farm: Str,
  batch: Str,
  wanted: WantedRange,
) -> GridReply {
  database.read(request, state => {
    viewer = access.viewer_for(state, caller, farm, :manage)
    accepted = batches.find(state, viewer, batch)
    stored = state.grids.get(viewer.key(batch))
      else fail error.conflict("The batch hasn't been accepted.", code: "not_accepted")
    (grid, plane) = (viewer.open(stored), loading.plane_of(state, viewer, accepted))
    GridReply {
      revision: accepted.revision,
      standard_moisture_percent: accepted.inputs.settings.standard_moisture_percent,
      cell_size_m: grid.cell_size,
      total_kg: grid.total_kg(),
      harvested_area_m2: grid.area_m2(),
      kg_per_ha: per_hectare(grid.total_kg(), grid.area_m2()),
      total_cells: grid.cells.size,
      cells: wanted.of(grid.cells).map(cell => cell_reply(cell, grid.cell_size, plane)),
      next: wanted.next(grid.cells.size),
    }
  })
}

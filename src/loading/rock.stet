// Reads the aquifer's properties, each from a number or a grid file, and refuses rock that can't
// exist.
import json
import ../aquifer { Cell }
import ../grid { Grid }
import ../project_file { AquiferEntry, Mistake }
import ../raster

const days_per_year = 365.25

// A property of the aquifer, and the values that it may have.
table Property           | low: F64  | high: F64 {
  permeability_m_per_day | 0.0       | 100_000.0
  storage                | 0.000001  | 1.0
  base_m                 | -10_000.0 | 10_000.0
  initial_level_m        | -10_000.0 | 10_000.0
  recharge_mm_per_year   | 0.0       | 20_000.0
}

pub data Rock { cells: List<Cell>, initial_levels: List<F64> }

// `read_file` returns the text of a grid file that the entry names.
pub fn Rock.new<E>(entry: AquiferEntry, grid: Grid, read_file: fn(Str) -> Text fails E) -> Rock {
  permeability = values_of(:permeability_m_per_day, entry.permeability_m_per_day, grid, read_file)
  storage = values_of(:storage, entry.storage, grid, read_file)
  base = values_of(:base_m, entry.base_m, grid, read_file)
  initial_levels = values_of(:initial_level_m, entry.initial_level_m, grid, read_file)
  recharge = values_of(:recharge_mm_per_year, entry.recharge_mm_per_year, grid, read_file)
  cells = List.filled_by(grid.cell_count(), i => Cell {
    permeability: permeability[i],
    storage: storage[i],
    base: base[i],
    recharge: recharge[i] / 1000.0 / days_per_year,
  })

  for cell, level in initial_levels {
    if level < base[cell] {
      fail Mistake { message: "initial_level_m is below base_m at {raster.place_of(grid, cell)}" }
    }
  }

  Rock { cells, initial_levels }
}

fn values_of<E>(
  property: Property,
  source: json.Tree,
  grid: Grid,
  read_file: fn(Str) -> Text fails E,
) -> List<F64> {
  rule = "{property.name} must be {property.low} to {property.high}"
  if source.as_float() is some(value) {
    if not (property.low <= value <= property.high) { fail Mistake { message: rule } }
    return List.filled(grid.cell_count(), value)
  }

  name = source.as_text()
    else fail Mistake { message: "{property.name} must be a number or a file's name" }
  text = read_file(name)
  values = raster.parse(text, grid) catch e { fail Mistake { message: "{name}: {e.reason}" } }
  if values.find_where(value => not (property.low <= value <= property.high)) is some(cell) {
    fail Mistake { message: "{name}: {raster.place_of(grid, cell)} is {values[cell]}, but {rule}" }
  }

  values
}

// Ground for the tests to share.
import random
import ./aquifer { Aquifer, Cell, Fault }
import ./bore { Bore }
import ./grid { CellCount, CellSize, Edge, Grid }

pub const sand = Cell { permeability: 5.0, storage: 0.1, base: 0.0, recharge: 0.0 }

pub fn grid_of(columns: CellCount, rows: CellCount, cell_size: CellSize) -> Grid {
  Grid { west: 0.0, south: 0.0, cell_size, columns, rows }
}

pub fn uniform(grid: Grid, rock: Cell, held_edges: [Edge] = [], faults: [Fault] = []) -> Aquifer {
  Aquifer(grid, List.filled(grid.cell_count(), rock), held_edges, faults)
}

// A number from `low` to `high`, as likely to be in one power of ten as in another.
pub fn spread(edit rng: random.Rng, low: F64, high: F64) -> F64 {
  low * (high / low).pow(rng.float())
}

// The hardest ground that a user could give: each cell is unlike its neighbors, some are solid,
// some start dry, and the base is a staircase. Returns it with its starting levels.
pub fn rough_ground(edit rng: random.Rng, max_side: Int = 8) -> (Aquifer, List<F64>) {
  grid = grid_of(rng.between(1, max_side), rng.between(1, max_side), spread(edit rng, 1.0, 500.0))
  datum = rng.float() * 2000.0 - 500.0
  cells = List.filled_by(grid.cell_count(), _ => Cell {
    permeability: if rng.chance(0.1) { 0.0 } else { spread(edit rng, 1e-5, 1e3) },
    storage: spread(edit rng, 1e-5, 0.4),
    base: datum + 80.0 * rng.float(),
    recharge: if rng.chance(0.5) { 0.0 } else { spread(edit rng, 1e-6, 1e-3) },
  })

  levels = cells.map(cell => cell.base + if rng.chance(0.3) { 0.0 } else { 150.0 * rng.float() })
  (Aquifer(grid, cells, Edge.all.filter(_ => rng.chance(0.3)), []), levels)
}

// Up to four bores, weak or strong, with intakes from below the base to above the water.
pub fn random_bores(edit rng: random.Rng, ground: Aquifer) -> List<Bore> {
  cells = List.filled_by(rng.below(5), _ => rng.below(ground.cells.size))
  cells.filter(cell => not ground.is_held[cell]).map(cell => {
    intake = ground.cells[cell].base - 20.0 + 120.0 * rng.float()
    Bore(ground, cell, intake, spread(edit rng, 1.0, 1e5), 0.15)
  })
}

// Ground and projects in the model's own terms, which are cells, ticks and cubic metres. They're
// for testing the solver and the planner on what a file couldn't say, such as a water year of two
// steps. A project as a user would write it is a Mine, in mines.tests.
import random
import time { Date }
import ./aquifer { Aquifer, Cell, Fault }
import ./bore { Bore }
import ./grid { CellCount, CellSize, Edge, Grid }
import ./licence { Licence, WaterYear }
import ./project { Project, Site }
import ./stage { Stage }

pub const sand = Cell { permeability: 5.0, storage: 0.1, base: 0.0, recharge: 0.0 }

pub fn grid_of(columns: CellCount, rows: CellCount, cell_size: CellSize) -> Grid {
  Grid { west: 0.0, south: 0.0, cell_size, columns, rows }
}

pub fn uniform(grid: Grid, rock: Cell, held_edges: [Edge] = [], faults: [Fault] = []) -> Aquifer {
  Aquifer(grid, List.filled(grid.cell_count(), rock), held_edges, faults)
}

// A number from `low` to `high`, as likely to be in one power of ten as in another.
pub fn spread(edit rng: random.Rng, low: F64, high: F64) -> F64 {
  low * (high / low).pow(rng.float())
}

// The hardest ground that a user could give: each cell is unlike its neighbors, some are solid,
// some start dry, and the base is a staircase. Returns it with its starting levels.
pub fn rough_ground(edit rng: random.Rng, max_side: Int = 8) -> (Aquifer, List<F64>) {
  grid = grid_of(rng.between(1, max_side), rng.between(1, max_side), spread(edit rng, 1.0, 500.0))
  datum = rng.float() * 2000.0 - 500.0
  cells = List.filled_by(grid.cell_count(), _ => Cell {
    permeability: if rng.chance(0.1) { 0.0 } else { spread(edit rng, 1e-5, 1e3) },
    storage: spread(edit rng, 1e-5, 0.4),
    base: datum + 80.0 * rng.float(),
    recharge: if rng.chance(0.5) { 0.0 } else { spread(edit rng, 1e-6, 1e-3) },
  })

  levels = cells.map(cell => cell.base + if rng.chance(0.3) { 0.0 } else { 150.0 * rng.float() })
  (Aquifer(grid, cells, Edge.all.filter(_ => rng.chance(0.3)), []), levels)
}

// Up to four bores, weak or strong, with intakes from below the base to above the water.
pub fn random_bores(edit rng: random.Rng, ground: Aquifer) -> List<Bore> {
  cells = List.filled_by(rng.below(5), _ => rng.below(ground.cells.size))
  cells.filter(cell => not ground.is_held[cell]).map(cell => {
    intake = ground.cells[cell].base - 20.0 + 120.0 * rng.float()
    Bore(ground, cell, intake, spread(edit rng, 1.0, 1e5), 0.15)
  })
}

// A project with steps of ten days, water at 100 m, and as yet no stages, sites or wells.
pub fn project_on(take aquifer: Aquifer, steps: Size, pumps_owned: Size) -> Project {
  start = Date { year: 2027, month: 1, day: 1 }
  Project {
    name: "Test",
    initial_levels: List.filled(aquifer.cells.size, 100.0),
    aquifer,
    dates: List.filled_by(steps + 1, i => start.plus_days(10 * i) else panic("it's in range")),
    stages: [],
    sites: [],
    wells: [],
    pumps_owned,
  }
}

// Adds a site that's always open.
pub fn add_site(edit project: Project, cell: Int, capacity: F64, intake: F64 = 10.0) {
  bore = Bore(project.aquifer, cell, intake, capacity, 0.3)
  project.sites.push(Site { name: "site {cell}", bore, opens: 0, closes: project.last_tick() })
}

// Adds a stage that needs the water to be down to `target`.
pub fn add_stage(edit project: Project, cells: [Int], target: F64, first: Int, last: Int) {
  name = "stage {project.stages.size}"
  project.stages.push(Stage { name, cells, floor: target + 2.0, margin: 2.0, first, last })
}

// Gives the project a water year for each of these ticks, which begins there and is granted that
// many cubic metres. The first has to be 0.
pub fn add_licence(edit project: Project, grants: [(Int, F64)], carry_over: F64 = 0.0) {
  years = List.filled_by(grants.size, i => WaterYear {
    begins_in: 2027 + i,
    first: grants[i].0,
    stop: if i + 1 < grants.size { grants[i + 1].0 } else { project.last_tick() },
    grant: (1000.0 * grants[i].1).round(),
  })

  project.licence = Licence { first_month: 1, years, carry_over: (1000.0 * carry_over).round() }
}

// A small mine in uneven rock, with sites that open and close and stages that overlap.
pub fn random_mine(edit rng: random.Rng) -> Project {
  cells = List.filled_by(12, _ => Cell {
    ..sand,
    permeability: spread(edit rng, 0.05, 5.0),
    recharge: 0.002 * rng.float(),
  })

  held: List<Edge> = if rng.chance(0.5) { [:west] } else { [] }
  var project = project_on(Aquifer(grid_of(4, 3, 50.0), cells, held, []), 10, rng.below(4))
  for i in 0..rng.below(6) {
    cell = 4 * rng.below(3) + rng.between(1, 3)
    add_site(edit project, cell, spread(edit rng, 100.0, 3000.0), 60.0 + 40.0 * rng.float())
    if rng.chance(0.3) { project.sites[i].opens = rng.below(5) }
    if rng.chance(0.3) { project.sites[i].closes = rng.between(5, 10) }
  }

  for first in List.filled_by(rng.between(1, 3), _ => rng.below(10)).sorted() {
    pit = List.filled_by(2, _ => 4 * rng.below(3) + rng.between(2, 3))
    add_stage(edit project, pit, 101.0 - 12.0 * rng.float(), first, rng.between(first, 10))
  }

  project
}

// Up to four water years for a random mine, whose grants range from nothing to plenty.
pub fn add_random_licence(edit project: Project, edit rng: random.Rng) {
  firsts = List.filled_by(10, tick => tick).filter(tick => tick == 0 or rng.chance(0.2))
  grants = firsts.first_items(4).map(first => {
    (first, if rng.chance(0.1) { 0.0 } else { spread(edit rng, 2000.0, 100_000.0) })
  })

  add_licence(edit project, grants, if rng.chance(0.5) { 0.0 } else { 30_000.0 * rng.float() })
}

// Gives some of the pumps one speed, and some of the others a least rate.
pub fn add_random_least_rates(edit project: Project, edit rng: random.Rng) {
  for edit site in project.sites {
    shares = [0.0, rng.float(), 1.0]
    site.bore.least_rate = site.bore.capacity * shares[rng.below(3)]
  }
}

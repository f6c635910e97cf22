import random
import ./aquifer { Cell, Fault }
import ./grid { Edge, Face }
import ./samples { grid_of, random_bores, rough_ground, sand, spread, uniform }

fn unpumped(ground: Aquifer, before: [F64], days: F64) -> List<F64> {
  step(ground, [], before, days).levels
}

test "still water stays still" {
  levels = List.filled(9, 50.0)
  expect unpumped(uniform(grid_of(3, 3, 10.0), sand), levels, 30.0) == levels
}

test "rain on a closed basin raises it by its depth over the storage" {
  basin = uniform(grid_of(3, 2, 10.0), Cell { ..sand, recharge: 0.001 })
  expect unpumped(basin, [50.0; 6], 100.0).all(level => (level - 51.0).abs() < 1e-6)
}

test "between two held edges, one long step reaches Dupuit's curve" (is_turned: Bool) {
  rock = Cell { ..sand, recharge: 0.002 }
  strip = if is_turned {
    uniform(grid_of(1, 21, 50.0), rock, [:south, :north])
  } else {
    uniform(grid_of(21, 1, 50.0), rock, [:west, :east])
  }

  levels = unpumped(strip, [40.0] + List.filled(20, 10.0), 1e9)
  for i, level in levels {
    x = 50.0 * F64(i)
    expected = (1600.0 - 1500.0 * x / 1000.0 + 0.002 / 5.0 * x * (1000.0 - x)).sqrt()
    expect (level - expected).abs() < 1e-4
  }
}

test "a sealing fault holds back water, and a leaky one slows it" {
  before = [60.0, 60.0, 20.0, 20.0]
  after = [0.0, 0.001, 1.0].map(leakage => {
    fault = Fault { faces: [:east_of(1)], barrier: :leakage(leakage) }
    unpumped(uniform(grid_of(4, 1, 100.0), sand, faults: [fault]), before, 100.0)
  })

  expect after[0] == before
  expect 20.0 < after[1][2] < after[2][2] < 40.0
}

test "where faults share a face, the tighter one counts" {
  faults = each([0.25, 0.5], [0.5, 0.25]).map(leakage => {
    Fault { faces: [:east_of(0), :north_of(1)], barrier: :leakage(leakage) }
  })

  ground = uniform(grid_of(2, 2, 100.0), sand, faults: faults)
  expect ground.east_links.map(link => link.conductance) == [1.25, 0.0, 5.0, 0.0]
  expect ground.north_links.map(link => link.conductance) == [5.0, 1.25, 0.0, 0.0]
}

test "cells that a sealing fault rings keep their own water, whatever goes on outside" (seed: u32) {
  var rng = random.new(u64(seed))
  (open, before) = rough_ground(edit rng)
  grid = open.grid
  is_inside = open.is_held.map(is_held => not is_held and rng.chance(0.5))
  var faces = List<Face>()
  for cell, side in is_inside {
    if not grid.is_on_edge(cell, :east) and is_inside[cell + 1] != side {
      faces.push(:east_of(cell))
    }

    if not grid.is_on_edge(cell, :north) and is_inside[cell + grid.columns] != side {
      faces.push(:north_of(cell))
    }
  }

  // Leaky faults along the same faces mustn't open it again.
  faults =
    [rng.float(), 0.0, rng.float()].map(leakage => Fault { faces, barrier: :leakage(leakage) })
  held_edges = Edge.all.filter(edge => {
    every cell, is_held in open.is_held { is_held or not grid.is_on_edge(cell, edge) }
  })

  ground = Aquifer(grid, open.cells, held_edges, faults)
  bores = random_bores(edit rng, ground).filter(bore => not is_inside[bore.cell])
  days = spread(edit rng, 1.0, 365.0)
  Step { levels: after, rates } = step(ground, bores, before, days)
  var unexplained = 0.0, moved = rates.sum() * days
  for cell, rock in ground.cells {
    stored = rock.storage * grid.cell_area() * (after[cell] - before[cell])
    rain = rock.recharge * grid.cell_area() * days
    moved += stored.abs() + rain
    if is_inside[cell] { unexplained += stored - rain }
  }

  expect unexplained.abs() <= 1e-6 * moved + 0.001
}

test "a ledge drains to its base and no further" {
  ledge = Aquifer(grid_of(2, 1, 10.0), [Cell { ..sand, base: 30.0 }, sand], [:east], [])
  levels = unpumped(ledge, [40.0, 5.0], 1e6)
  expect 30.0 <= levels[0] < 30.01 and levels[1] == 5.0
}

test "water of even depth on an even slope flows by Darcy's law, with any size of cell" (
  seed: u32,
) {
  var rng = random.new(u64(seed))
  grid = grid_of(4, 3, spread(edit rng, 0.1, 2000.0))
  (permeability, depth) = (spread(edit rng, 1e-3, 1e3), spread(edit rng, 0.01, 500.0))
  slopes = List.filled_by(2, _ => F64(rng.between(-1, 1)) * spread(edit rng, 1e-4, 0.5))
  cells = List.filled_by(12, cell => {
    (x, y) = grid.center(cell)
    Cell { ..sand, permeability, base: slopes[0] * x + slopes[1] * y }
  })

  (ground, levels) = (Aquifer(grid, cells, Edge.all, []), cells.map(cell => cell.base + depth))
  flows = [
    ground.east_links[5].flow(levels[5], levels[6]),
    ground.north_links[5].flow(levels[5], levels[9]),
  ]

  for i, flow in flows {
    darcy = -permeability * depth * grid.cell_size * slopes[i]
    expect (flow - darcy).abs() <= 1e-6 * darcy.abs()
  }

  for i, level in unpumped(ground, levels, 30.0) { expect (level - levels[i]).abs() < 1e-6 }
}

test "on any base, level water stays still, and the drained cells above it give none" (seed: u32) {
  var rng = random.new(u64(seed))
  rough = rough_ground(edit rng).0
  ground = Aquifer(rough.grid, rough.cells.map(cell => Cell { ..cell, recharge: 0.0 }), [], [])
  lake = ground.cells[0].base + 60.0 * rng.float()
  levels = ground.cells.map(cell => max(cell.base, lake))
  ground.each_link((from, to, link) => { expect link.flow(levels[from], levels[to]) == 0.0 })
  expect unpumped(ground, levels, 365.0) == levels
}

// Otherwise a pump could raise the water somewhere, and the planner counts on its never doing so.
test "on any base, lowering a cell's water never lessens what flows into it" (seed: u32) {
  var rng = random.new(u64(seed))
  (ground, levels) = rough_ground(edit rng)
  lower =
    List.filled_by(levels.size, i => levels[i] - rng.float() * (levels[i] - ground.cells[i].base))
  ground.each_link((from, to, link) => {
    flow = link.flow(levels[from], levels[to])
    expect link.flow(lower[from], levels[to]) <= flow <= link.flow(levels[from], lower[to])
  })
}

// What flows into a cell from its neighbors, written out from README.md's formula.
fn plain_inflow(ground: Aquifer, levels: [F64], cell: Int) -> F64 {
  columns = ground.grid.columns
  var total = 0.0
  for other, rock in ground.cells {
    apart = (other % columns - cell % columns).abs() + (other / columns - cell / columns).abs()
    here = ground.cells[cell]
    if apart != 1 or rock.permeability == 0.0 or here.permeability == 0.0 { continue }
    (upper, lower, sign) = if levels[other] > levels[cell] {
      (other, cell, 1.0)
    } else {
      (cell, other, -1.0)
    }

    depth = max(levels[upper] - max(rock.base, here.base), 0.0)
    fall = levels[upper] - levels[lower]
    drop = max(ground.cells[upper].base - ground.cells[lower].base, 0.0)
    permeability = 2.0 / (1.0 / rock.permeability + 1.0 / here.permeability)
    total += sign * permeability * (depth * fall - max(fall - drop, 0.0).powi(2) / 2.0)
  }

  total
}

test "in rough ground, each cell's flows account for its level" (seed: u32) {
  var rng = random.new(u64(seed))
  (ground, before) = rough_ground(edit rng)
  days = spread(edit rng, 1.0, 365.0)
  bores = random_bores(edit rng, ground)
  Step { levels: after, rates } = step(ground, bores, before, days)
  area = ground.grid.cell_size.powi(2)
  stored = List.filled_by(after.size, i => ground.cells[i].storage * area * (after[i] - before[i]))
  moved =
    total_size(stored) + ground.cells.sum(rock => rock.recharge * area * days) + rates.sum() * days
  for cell, rock in ground.cells {
    expect after[cell] >= rock.base
    if ground.is_held[cell] {
      expect after[cell] == before[cell]
    } else {
      var pumped = 0.0
      for i, bore in bores {
        if bore.cell == cell { pumped += rates[i] }
      }

      gained = (plain_inflow(ground, after, cell) + rock.recharge * area - pumped) * days
      expect (gained - stored[cell]).abs() <= 1e-6 * moved + 0.001
    }
  }
}

test "a step that defeats Newton's method is reached by shorter ones" {
  var hard = 0
  for seed in 0..1500 {
    var rng = random.new(u64(seed))
    (aquifer, before) = rough_ground(edit rng)
    equations = Equations { aquifer, bores: [], before, days: spread(edit rng, 1.0, 365.0) }
    if equations.solve_from(before, :cautious) is none {
      hard += 1
      expect equations.solve() is not none
    }
  }

  expect hard > 0
}

// Theis's well function, by its series.
fn well_function(u: F64) -> F64 {
  var total = -0.5772156649 - u.ln(), term = -1.0
  for n in 1..30 {
    term *= -u / F64(n)
    total += term / F64(n)
  }

  total
}

test "the cone around a pump matches Theis's solution" {
  ground = uniform(grid_of(61, 61, 25.0), sand)
  bore = Bore(ground, 30 * 61 + 30, 10.0, 500.0, 0.3)
  var levels = List.filled(61 * 61, 100.0)
  for _ in 0..40 { levels = step(ground, [bore], levels, 0.5).levels }
  for (east, north) in [(3, 0), (0, -6), (-6, 8)] {
    distance = 25.0 * F64(east).hypot(F64(north))
    u = distance * distance * 0.1 / (4.0 * 500.0 * 20.0)
    expected = 500.0 / (4.0 * math.pi * 500.0) * well_function(u)
    expect ((100.0 - levels[bore.cell + east + 61 * north]) / expected - 1.0).abs() < 0.02
  }
}

test "a pump that could empty a basin in one step stops at its intake" {
  basin = uniform(grid_of(3, 3, 10.0), sand)
  after = step(basin, [Bore(basin, 4, 30.0, 1e6, 0.3)], [50.0; 9], 365.0)
  expect after.levels.all(level => 30.0 < level < 30.05)
  expect (after.rates[0] * 365.0 - 900.0 * 0.1 * 20.0).abs() < 2.0
}

test "rain lifts a nearly solid cell just past an intake" {
  rock = uniform(grid_of(1, 1, 10.0), Cell { ..sand, storage: 1e-5, recharge: 0.001 })
  after = step(rock, [Bore(rock, 0, 30.0, 3000.0, 0.3)], [20.0], 365.0)
  expect 30.0 < after.levels[0] < 30.001 and (after.rates[0] - 0.1).abs() < 1e-4
}

test "ground in which the solver once stalled" {
  var rng = random.new(each(40, 18804))
  (ground, before) = rough_ground(edit rng)
  days = spread(edit rng, 1.0, 365.0)
  expect step(ground, random_bores(edit rng, ground), before, days) succeeds
}

test "water near sea level, over a deep base, is solved" {
  gravel = Cell { permeability: 1e5, storage: 0.2, base: -1000.0, recharge: 3e-5 }
  coast = uniform(grid_of(8, 4, 1.0), gravel, [:west])
  after = step(coast, [Bore(coast, 5, -200.0, 0.1, 0.1)], [-10.0; 32], 30.0)
  expect after.rates == [0.1] and after.levels.all(level => (level + 10.0).abs() < 1e-6)
}

test "light rain on open rock isn't mistaken for rounding" {
  karst = Cell { permeability: 1e5, storage: 0.01, base: 3000.0, recharge: 1e-5 }
  levels = unpumped(uniform(grid_of(4, 4, 1.0), karst), [4000.0; 16], 100.0)
  expect levels.all(level => (level - 4000.1).abs() < 1e-4)
}

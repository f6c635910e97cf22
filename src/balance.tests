import random
import ./aquifer { Cell }
import ./bore { Bore }
import ./samples { grid_of, random_bores, rough_ground, sand, spread, uniform }

test "each flow is counted under its own name" {
  // One free cell lies between edges at 30 m and 10 m. The rain and the pump cancel out, so the
  // cell stays on Dupuit's curve, and 5 * (900 - 500) / 2 cubic metres a day pass through it.
  strip = uniform(grid_of(3, 1, 100.0), Cell { ..sand, recharge: 0.001 }, [:west, :east])
  step = flow.step(strip, [Bore(strip, 1, 1.0, 10.0, 0.3)], [30.0, 500.0.sqrt(), 10.0], 2.0)
  var flows = Flows {}
  flows.add(strip, step, 2.0)
  expect flows.recharge == 20.0 and flows.pumped == 20.0
  expect (flows.edges_in - 2000.0).abs() < 1e-6 and (flows.edges_out - 2000.0).abs() < 1e-6
}

test "a budget that doesn't close is refused" {
  flows = Flows { recharge: 1e6, edges_in: 1e6, edges_out: 5e5, pumped: 2.5e6 }
  expect Balance(flows, -1e6 + 5.9).tolerance == 6.0
  expect Balance(flows, each(-1e6 + 6.1, -1e6 - 6.1, 1e6, 0.0 / 0.0)) fails Unbalanced { .. }
}

fn rough_balance(seed: u32) -> Balance {
  var rng = random.new(u64(seed))
  (ground, first) = rough_ground(edit rng)
  var levels = copy first, flows = Flows {}
  for _ in 0..6 {
    days = spread(edit rng, 1.0, 365.0)
    step = flow.step(ground, random_bores(edit rng, ground), levels, days)
    flows.add(ground, step, days)
    levels = step.levels
  }

  Balance(flows, storage_change(ground, first, levels))
}

test "the budget closes in rough ground" (seed: u32) { expect rough_balance(seed) succeeds }

test "a guess that runs away isn't taken for an answer" {
  expect rough_balance(each(2467, 3312, 4915)) succeeds
}

test "the budget closes in a wide basin that's only leveling out" {
  basin = uniform(grid_of(12, 12, 2000.0), sand)
  first = List.filled_by(144, cell => 50.0 + F64(cell))
  var levels = copy first
  for _ in 0..100 { levels = flow.step(basin, [], levels, 365.0).levels }
  expect Balance(Flows {}, storage_change(basin, first, levels)).tolerance == 1.0
}

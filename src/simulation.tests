import ./aquifer { Fault }
import ./geometry { Point }
import ./project { Well }
import ./samples { add_licence, add_site, add_stage, grid_of, project_on, sand, uniform }

// One closed cell, which falls by a metre for each 1,000 cubic metres. The first site takes that
// much in a step, and the second twice as much.
fn tank() -> Project {
  var project = project_on(uniform(grid_of(1, 1, 100.0), sand), 5, 2)
  add_site(edit project, 0, 100.0)
  add_site(edit project, 0, 200.0)
  project.wells.push(Well { name: "farm", cell: 0 })
  project
}

fn schedule_of(runs: [(Int, Int, Int)]) -> Schedule {
  var schedule = Schedule(runs.size)
  for (site, start, stop) in runs { schedule.add(Run { site, stage: 0, start, stop }) }
  schedule
}

test "each pump draws only during its run" {
  result = outcome(tank(), schedule_of([(1, 2, 4), (0, 1, 3)]))
  expect result.rates == [[0.0, 0.0, 200.0, 200.0, 0.0], [0.0, 100.0, 100.0, 0.0, 0.0]]
  expect result.well_levels[0].map(level => level.round_to(6))
    == [100.0, 100.0, 99.0, 96.0, 94.0, 94.0]
  expect result.balance.flows.pumped == 6000.0
  expect (result.balance.storage_change + 6000.0).abs() < 1e-3
}

test "a year's setting turns every pump down, for just that year" {
  var project = tank()
  add_licence(edit project, [(0, 0.0), (2, 0.0), (3, 0.0)])
  result = outcome(project, schedule_of([(1, 1, 4), (0, 0, 5)]), [250, 0, 1000])
  expect result.rates == [[0.0, 50.0, 0.0, 200.0, 0.0], [25.0, 25.0, 0.0, 100.0, 100.0]]
  expect result.well_levels[0].map(level => level.round_to(6))
    == [100.0, 99.75, 99.0, 99.0, 96.0, 95.0]
  expect result.balance.flows.pumped == 5000.0
}

test "a stage is judged on each of its dates, the project's first and last included" {
  var project = tank()
  add_stage(edit project, [0], 99.5, 0, 5)
  add_stage(edit project, [0], 97.5, 2, 5)
  add_stage(edit project, [0], 97.5, 3, 5)
  add_stage(edit project, [0], 94.5, 5, 5)
  watches = outcome(project, schedule_of([(0, 0, 5)])).watches
  expect watches.map(watch => watch.is_dry) == [false, false, true, false]
}

test "a well behind a sealing fault doesn't feel the pump" {
  grid = grid_of(9, 9, 50.0)
  line: List<Point> = [(-10.0, -10.0), (225.0, 225.0), (300.0, 500.0)]
  fault = Fault { faces: grid.faces_along(line), barrier: :leakage(0.0) }
  var project = project_on(uniform(grid, sand, faults: [fault]), 10, 1)
  add_site(edit project, 4 * 9 + 2, 2000.0)
  project.wells = [Well { name: "near", cell: 8 * 9 }, Well { name: "behind", cell: 3 * 9 + 4 }]
  levels = outcome(project, schedule_of([(0, 0, 10)])).well_levels
  expect levels[0][10] < 90.0 and levels[1].all(level => level == 100.0)
}
